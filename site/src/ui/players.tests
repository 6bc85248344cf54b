import test_tabs { css }
import ./reading { open_scene }

with test_tabs

// Di joins the Gulls just after Ann leaves, and Bo is in two bands with her at once.
const lore = """
  Terns: Ann Bo, 1981, 1981; Gulls: Ann Bo, 1980, Jun 1982; Gulls: Al, Feb 1982, 1984;
  Gulls: Di, Jul 1982, 1984; Solo: Ed, 2020,
  """

test "a career lists its stints, and everyone who shared one at the time" {
  tab = open_scene(lore)
  expect tab.texts(css(".roster button")) == ["Al", "Ann", "Bo", "Di", "Ed"]
  tab.click(css(".roster button", text: "Ann"))
  expect tab.texts(css(".chapters li")) == ["Gulls Guitar, 1980 to Jun 1982", "Terns Guitar, 1981"]
  expect tab.texts(css(".bandmates li"))
    == ["Bo 2 years 6 months in Gulls and Terns", "Al 5 months in Gulls"]
  expect tab.is_visible("Played with 2 people") and tab.is_visible("See 2 bandmates")
  expect Set.of(tab.texts(css(".player-name.stranger"))).keys().sorted() == ["Di", "Ed"]
}

test "a soloist has no bandmates" {
  tab = open_scene(lore)
  tab.click(css(".roster button", text: "Ed"))
  expect tab.texts(css(".chapters li")) == ["Solo Guitar, since 2020"]
  expect tab.is_visible("Always played alone")
}
