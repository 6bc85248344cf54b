import test_tabs { css, wait }
import ./ui/steps { narrow, open_scene }

with test_tabs

test "the keys undo, redo and let go" {
  tab = open_scene("Gulls: Ann Bo, 1980, 1980")
  tab.click("Remove Bo in Gulls from 1980")
  tab.click(css(".roster button"))
  tab.press("ctrl+z")
  expect tab.texts(css("#census")) == ["2 players · 1 band · 1980"]
  tab.press("ctrl+shift+z")
  expect tab.texts(css("#census")) == ["1 player · 1 band · 1980"]
  expect tab.is_visible("Let go")
  tab.press("escape")
  expect not tab.is_visible("Let go")
}

test "the last stint can go in the middle of a glide, while the years are playing" {
  tab = open_scene("Gulls: Ann, 1980, 1990")
  tab.click("Play the years")
  tab.click(css(".roster button"))
  tab.click("Remove Ann in Gulls from 1980")
  wait(3s)
  expect tab.is_visible("The stage is empty")
  tab.click("Undo")
  expect tab.texts(css(".performer")) == ["Ann"]
}

test "no amount of poking breaks the page" {
  set_time_limit(5m)
  tab = open_scene(
    "Gulls: Ann Bo, 1980, 1982; Terns: Ann Cy, Jun 1981, 1984; Gulls: Bo, 1986, 1987"
  )
  tab.run_random_steps(150)
  expect tab.count(css("h1")) == 1
}

test "nor does it break a narrowed one" {
  set_time_limit(5m)
  tab = open_scene(
    "Gulls: Ann Bo, 1980, 1986; Terns: Ann Cy, Jun 1981, 1984; Auks: Cy Di, 1982, 1990"
  )

  narrow(tab, band: "Gulls", first: "1982", last: "1985")
  tab.run_random_steps(60)
  expect tab.count(css("h1")) == 1
}
