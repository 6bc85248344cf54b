import test_tabs { BrowserTab, css, open_tab, wait }
import time
import ./steps { open_scene }

with test_tabs

// Di joins the Gulls just after Ann leaves, and Bo is in two bands with her at once.
const lore = """
  Terns: Ann Bo, 1981, 1981; Gulls: Ann Bo, 1980, Jun 1982; Gulls: Al, Feb 1982, 1984;
  Gulls: Di, Jul 1982, 1984; Solo: Ed, 2020,
  """

fn style_of(tab: BrowserTab, selector: Str, property: Str) -> Text {
  style = tab.attribute(css(selector), "style") else panic("it has no style")
  rest = style.cut_text("{property}:").1 else panic("its style doesn't set that")
  rest.cut(';').0.trim()
}

test "a career lists its stints, and everyone who shared one at the time" {
  tab = open_scene(lore)
  expect tab.texts(css(".roster button")) == ["Al", "Ann", "Bo", "Di", "Ed"]
  tab.click(css(".roster button", text: "Ann"))
  expect tab.texts(css(".chapters li")) == ["Gulls Guitar, 1980 to Jun 1982", "Terns Guitar, 1981"]
  expect tab.texts(css(".bandmates li"))
    == ["Bo 2 years 6 months in Gulls and Terns", "Al 5 months in Gulls"]
  expect style_of(tab, ".bandmates li:last-child", "--share") == "16%"
  expect tab.is_visible("Played with 2 people") and tab.is_visible("See 2 bandmates")
  expect Set.of(tab.texts(css(".player-name.stranger"))).keys().sorted() == ["Di", "Ed"]
}

test "a soloist has no bandmates" {
  tab = open_scene(lore)
  tab.click(css(".roster button", text: "Ed"))
  expect tab.texts(css(".chapters li")) == ["Solo Guitar, since 2020"]
  expect tab.is_visible("Always played alone")
}

test "a player has one color on the chart, on stage and in the roster" {
  tab = open_scene("Gulls: Zed Ann, 1980, 1980")
  ann = each(".strand[data-name=Ann]", ".performer[aria-label^=Ann]", ".roster button:first-child")
  expect style_of(tab, ann, "--tint") == "1"
}

test "time together in a band that's still going runs to this month" {
  today = time.date(Clock.now())
  tab = open_scene("Gulls: Ann Bo, {today.year - 2}-{today.month},")
  tab.click(css(".roster button", text: "Ann"))
  expect tab.texts(css(".bandmates li")) == ["Bo 2 years 1 month in Gulls"]
}

fn bandmates_of(tab: BrowserTab, player: Str) -> List<Text> {
  tab.click(css(".roster button", text: player))
  tab.texts(css("#players h4")) + tab.texts(css(".bandmates li"))
}

// From here on, it's March 2027.
test "a stranger's late date adds nothing to time together" {
  tab = open_scene("Gulls: Ann Bo, 2020,; Rooks: Zed, 2020, {each(2027, 2099)}")
  expect bandmates_of(tab, "Ann") == ["Played with 1 person", "Bo 7 years 3 months in Gulls"]
}

test "months that haven't come don't count, and those who share only such months are listed last" {
  tab = open_scene("Gulls: Ann Bo, 2020, 2030; Gulls: Cy, 2029, 2030; Gulls: Di, Mar 2027, 2028")
  expect bandmates_of(tab, "Ann") == [
    "Played with 3 people",
    "Bo 7 years 3 months in Gulls",
    "Di 1 month in Gulls",
    "Cy not yet in Gulls",
  ]

  expect bandmates_of(tab, "Cy")
    == ["Played with 2 people", "Ann not yet in Gulls", "Bo not yet in Gulls"]
  expect style_of(tab, ".bandmates li:first-child", "--share") == "0%"
  expect tab.is_visible("See 2 bandmates")
  expect Set.of(tab.texts(css(".player-name.stranger"))).keys() == ["Di"]
}

test "bandmates with as long together are listed by when they met, and then by name" {
  tab = open_scene("Terns: Cy Bo Ann, 1982, 1983; Gulls: Ann Zed, 1980, 1981")
  expect bandmates_of(tab, "Ann")[1..]
    == ["Zed 2 years in Gulls", "Bo 2 years in Terns", "Cy 2 years in Terns"]
}

test "today's date is read when the page loads" {
  open_scene("Gulls: Ann Bo, 2027,").close()
  last_minute = time.parse("2027-03-31T23:59:00Z") else panic("that's no time")
  wait(last_minute - Clock.now())
  late = open_tab("/")
  wait(2m)
  expect bandmates_of(late, "Ann")[1] == "Bo 3 months in Gulls"
  late.reload()
  expect bandmates_of(late, "Ann")[1] == "Bo 4 months in Gulls"
}
