import test_tabs { BrowserTab, css, open_tab, wait }
import ../charting { charted }
import ../narrowing { Narrowing, Years }
import ../shorthand { stints_of }
import ./reading { bundles_in, climb, picture, x_of }
import ./steps { chooser, enter, narrow, open_scene }

with test_tabs

// Ann starts above the four others and ends below them, unless something is done about it.
const lore = """
  Auks: Bo, 1980, 1981; Gulls: Cy Di, 1980, 1981; Terns: Ed, 1980, 1981;
  Auks: Ann, 1980, 1980; Terns: Ann, 1981, 1981
  """

fn every_bundle(tab: BrowserTab) -> List<List<Text>> {
  seen = picture(tab)
  List.filled_by(20, i => seen.bundles(x_of(tab, 1981 + i)))
}

test "choosing a player glides their cable straight, and letting go puts it back" {
  tab = open_scene(lore)
  before = picture(tab)
  bend = climb(tab, "Ann", 1980, 1981)
  tab.type(chooser, "Ann")
  wait(300ms)
  expect 0.0 < climb(tab, "Ann", 1980, 1981) < bend
  wait(1s)
  expect climb(tab, "Ann", 1980, 1981) == 0.0
  tab.click("Let go")
  wait(1s)
  expect picture(tab) == before
}

test "a click on a cable chooses it even in the middle of a glide, and a second one lets go" {
  tab = open_scene(lore)
  tab.type(chooser, "Cy")
  wait(200ms)
  tab.fire_event(css(".strand.moving"), "click")
  wait(1s)
  expect tab.value(chooser) == "Ann" and climb(tab, "Ann", 1980, 1981) == 0.0
  tab.fire_event(css(".strand.moving"), "click")
  expect tab.value(chooser) == ""
}

test "someone who asks for less motion gets no glide" {
  tab = open_scene(lore)
  tab.set_reduced_motion(true)
  tab.type(chooser, "Ann")
  expect climb(tab, "Ann", 1980, 1981) == 0.0
}

test "the count of crossings follows the switch" {
  tab = open_scene(lore)
  expect tab.texts(css("#crossings")) == ["0 crossings, down from 4"]
  tab.click("Untangle")
  expect tab.texts(css("#crossings")) == ["4 crossings"]
}

test "no pose changes who is in a bundle" {
  set_time_limit(120s)
  tab = open_tab("/")
  before = every_bundle(tab)
  expect before.all(year => not year.is_empty())
  tab.type(chooser, each("Bea Lind", "Pia Novak", ""))
  wait(1s)
  expect every_bundle(tab) == before
  tab.click("Untangle")
  wait(1s)
  expect every_bundle(tab) == before
}

test "a career that's off the edge is scrolled into view" {
  tab = open_scene("Gulls: Ann, 1940, 1999; Gulls: Bo, 1996, 1999")
  cable = css(".strand[data-name=Bo]")
  expect tab.bounding_box(cable).x > 1280.0
  tab.type(chooser, "Bo")
  wait(1s)
  expect 0.0 < tab.bounding_box(cable).x < 1200.0
}

test "undoing the chosen player's only stint lets them go" {
  tab = open_scene("Gulls: Ann, 1980, 1982")
  enter(tab, "Bo", "Gulls", "1981", "1990")
  tab.type("Year", "1990")
  tab.type(chooser, "Bo")
  tab.click("Undo")
  expect bundles_in(tab, 1982) == ["Gulls: Ann"]
  expect tab.value(chooser) == "" and tab.value("Year") == "1982"
  tab.click("Redo")
  expect bundles_in(tab, 1982) == ["Gulls: Ann, Bo"]
}

test "the count says what it's down from, with long gaps or without, until a player is chosen" {
  (shows_gaps, before) = each((true, 71), (false, 44))
  tab = open_tab("/")
  if not shows_gaps { tab.click("Long gaps") }
  expect tab.texts(css("#crossings")) == ["9 crossings, down from {before}"]
  tab.type(chooser, "Mara Quinn")
  expect tab.texts(css("#crossings")) == ["9 crossings"]
}

// The generated tests judge what `charted` draws, so that has to be what the page shows.
test "the page draws each cable at the heights that the tests' own chart does" {
  set_time_limit(120s)
  (is_narrowed, shows_gaps) = (each(false, true), each(false, true))
  careers = "Terns: Ann, 1980, 1987; Auks: Ann Cy, 1983, 1990; Gulls: Bo, 1980, 1986;"
    + "Gulls: Ann Bo, 1995, 1996"
  tab = open_scene(careers)
  tab.set_reduced_motion(true)
  if is_narrowed { narrow(tab, first: "1985") }
  if not shows_gaps { tab.click("Long gaps") }
  tab.type(chooser, "Ann")

  years = Years { first: if is_narrowed { 1985 } else { none } }
  wanted = Pose { shows_long_gaps: shows_gaps, chosen: "Ann" }
  strands = charted(stints_of(careers), Narrowing { years }, wanted).drawn.strands
  expect picture(tab).strands.map(it => (it.name, it.points.map(point => point.1).min()))
    == strands.map(it => (it.player, it.ribbon.tops.min()))
}
