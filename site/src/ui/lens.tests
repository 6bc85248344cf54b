// How the narrowing gets on with the chosen player, and with changes to the scene.
import test_tabs { BrowserTab, css, open_tab, wait }
import ./reading { picture, x_of }
import ./steps { caption, narrow }

with test_tabs

const chooser = "Pull a career straight"

fn is_straight(tab: BrowserTab, player: Str, years: [Int]) -> Bool {
  wait(1s)
  seen = picture(tab)
  heights = years.map(year => seen.heights(player, x_of(tab, year)))
  heights[0].size == 1 and heights.all(it => it == heights[0])
}

test "a career is pulled straight in what's shown, but is listed whole" {
  tab = open_tab("/")
  narrow(tab, player: "Mara Quinn")
  expect tab.count(css(".roster button")) == 15
  tab.type(chooser, "Bea Lind")
  expect is_straight(tab, "Bea Lind", [1981, 1985, 1990, 1992, 1994, 1998])
  expect caption(tab) == "Mara Quinn's bands 2 of 8 bands"
  expect tab.count(css(".chapters li")) == 5 and tab.count(css(".bandmates li")) == 8
  expect tab.texts(css(".bandmates li")).any(it => it.starts_with("Cal Moreno 5 years 5 months"))

  tab.click(css(".bandmates button", text: "Cal Moreno"))
  expect is_straight(tab, "Cal Moreno", [1978, 1985, 1990, 1995, 1998])
  expect caption(tab) == "" and picture(tab).bands().size == 8
  expect tab.value(chooser) == "Cal Moreno" and tab.value("Year") == "1978"

  narrow(tab, player: "Mara Quinn")
  expect tab.value(chooser) == ""
  tab.click("Show all")
  expect tab.value(chooser) == ""
}

test "a chosen player who's still drawn stays chosen, and one whom the years hide is let go" {
  tab = open_tab("/")
  tab.type(chooser, "Ruth Adler")
  narrow(tab, band: "Two Sugars")
  expect is_straight(tab, "Ruth Adler", [1978, 1990, 1998])
  narrow(tab, band: "Two Sugars", first: "1987", last: "1996")
  expect tab.value(chooser) == ""
}

test "Untangle works on what's shown" {
  tab = open_tab("/")
  narrow(tab, band: "Two Sugars")
  before = picture(tab)
  expect tab.texts(css("#crossings")) == ["0 crossings, down from 19"]
  tab.click("Untangle")
  wait(1s)
  expect tab.texts(css("#crossings")) == ["19 crossings"] and picture(tab) != before
  expect picture(tab).bundles(x_of(tab, 1985)) == before.bundles(x_of(tab, 1985))
}
