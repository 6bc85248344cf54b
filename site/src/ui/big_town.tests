// A chart that's far larger than its box.
import test_tabs { BrowserTab, css }
import ../shorthand { town_of }
import ../spreadsheet
import ./reading { shows_a_band }
import ./steps { caption, narrow, open_csv, open_page }

with test_tabs

fn open_town(width: Int, height: Int, pool: Int = 40) -> BrowserTab {
  tab = open_page(window: (width, height))
  open_csv(tab, "town.csv", spreadsheet.write(town_of(100, pool: pool)).bytes)
  tab
}

test "a town of 100 bands opens on a band from the year on stage, and so does each view of it" {
  set_time_limit(5m)
  tab = open_town(1440, 900)
  expect tab.has_text(css("#census"), "100 bands") and shows_a_band(tab, 900.0)
  tab.reload()
  expect shows_a_band(tab, 900.0)
  narrow(tab, band: "Band 90")
  expect shows_a_band(tab, 900.0)
  tab.click("Show all")
  expect shows_a_band(tab, 900.0)
}

test "on a phone it can be narrowed and shown whole, and another file shows all of itself" {
  set_time_limit(5m)
  tab = open_town(390, 844)
  expect shows_a_band(tab, 844.0)
  narrow(tab, band: "Band 50", first: "1990", last: "1995")
  expect caption(tab).starts_with("Band 50's family, 1990 to 1995 ") and shows_a_band(tab, 844.0)
  for part in [css("#caption [role=status]"), "Show all"] {
    box = tab.bounding_box(part)
    expect 0.0 <= box.x and box.x + box.width <= 390.0 and 0.0 <= box.y < 800.0
  }

  expect not tab.overflows_horizontally(css("html"))
  tab.click("Show all")
  expect caption(tab) == "" and shows_a_band(tab, 844.0)
  expect not tab.overflows_horizontally(css("html"))

  narrow(tab, band: "Band 50")
  open_csv(tab, "b.csv", "Player,Band,From,To\nAl,Band 50,1940,1941\nEd,Rooks,2010,2012".bytes)
  tab.click("Replace")
  expect caption(tab) == "" and tab.count(css(".sleeve")) == 2 and shows_a_band(tab, 844.0)
}

fn crossings(tab: BrowserTab) -> List<Int> {
  tab.texts(css("#crossings"))[0].replace(",", "").words().list().filter_map(word => word.to_int())
}

test "leaving out the long gaps lowers the crossings and finds a band, on a phone too" {
  set_time_limit(5m)
  (width, height) = each((1440, 900), (390, 844))
  tab = open_town(width, height, pool: 160)
  (before, tall) = (crossings(tab), tab.bounding_box(css("#braid")).height)
  tab.type("Year", "2005")
  tab.click("Long gaps")
  after = crossings(tab)
  expect after[0] < before[0] and after[1] < before[1]
  expect tab.bounding_box(css("#braid")).height < tall
  expect tab.value("Year") == "2005" and shows_a_band(tab, F64(height))
  for part in ["Long gaps", css("#left-out")] {
    box = tab.bounding_box(part)
    expect 0.0 <= box.x and box.x + box.width <= F64(width) and 0.0 <= box.y < 800.0
  }

  expect tab.bounding_box("Long gaps").y == tab.bounding_box("Untangle").y
  expect not tab.overflows_horizontally(css("html"))
  tab.click("Long gaps")
  expect crossings(tab) == before and shows_a_band(tab, F64(height))
}
