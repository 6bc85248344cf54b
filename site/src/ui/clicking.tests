// Real clicks and taps on the cables.
import test_tabs { BrowserTab, css, open_tab, wait }
import ./reading { Shape, number, picture, x_of }
import ./steps { chooser, narrow, open_scene, press_at }

with test_tabs

// Who is chosen by a press at this point of the chart. They're let go again.
fn chosen_at(tab: BrowserTab, x: F64, y: F64, by_finger: Bool = false) -> Text {
  press_at(tab, css("#braid"), x, y, by_finger: by_finger)
  chosen = tab.value(chooser)
  if chosen != "" { tab.type(chooser, "") }

  // In Fit, two presses in quick succession would zoom in.
  wait(600ms)
  chosen
}

test "each of 22 clicks in a row along a dotted cable chooses its player, with Fit or without" {
  set_time_limit(120s)
  tab = open_tab("/")
  tab.resize(1440, 900)
  tab.set_reduced_motion(true)
  tab.set_frame_rate(4)
  if each(false, true) { tab.click("Fit") }
  pixel = number(tab, "#braid", "width") / tab.bounding_box(css("#braid")).width
  start = x_of(tab, 1992) - 11.0 * pixel
  [y] = picture(tab).heights("Mara Quinn", start) else panic("she has one cable")
  chosen = List.filled_by(22, i => chosen_at(tab, start + F64(i) * pixel, y))
  expect chosen.count(it => it == "Mara Quinn") == 22
}

// In 1982, Bo and Cy are dotted side by side, Ed is in the Terns and in a band that Ann never was
// in, and Ann swings from the Auks to the Terns. She crosses the dots unless it's untangled.
const lore = """
  Auks: Ann, 1980, 1981; Gulls: Bo Cy, 1980, 1980; Terns: Ed, 1980, 1984; Terns: Ann, 1982, 1984;
  Gulls: Bo Cy, 1984, 1984; Gulls: Ann, 1985, 1985; Wrens: Ed, 1982, 1983
  """

test "a press anywhere along any kind of cable chooses its own player" {
  set_time_limit(120s)
  (by_finger, fits) = (each(false, true), each(false, true))
  tab = open_scene(lore, has_touch: by_finger)
  tab.resize(if by_finger { 390 } else { 1280 }, 800)
  tab.set_reduced_motion(true)
  tab.set_frame_rate(4)
  narrow(tab, player: "Ann")
  if fits { tab.click("Fit") }
  (seen, start) = (picture(tab), x_of(tab, 1982))
  for (player, strands) in [("Ann", 1), ("Bo", 1), ("Cy", 1), ("Ed", 2)] {
    heights = seen.heights(player, start)
    expect heights.size == strands

    // These span a dot and the space after it.
    for y in heights {
      for step in 0..6 {
        expect chosen_at(tab, start + F64(step), y, by_finger: by_finger) == player
      }
    }
  }
}

// The point where the middle of a swing is at this height, if it passes that.
fn crossing(swing: Shape, y: F64) -> (F64, F64)? {
  [(left, top), _, _, _, (right, end_top), _, _, _, _, _, _, (_, bottom)] =
    swing.points else return none

  for step in 0..1000 {
    t = F64(step) / 1000.0
    height = (top + bottom) / 2.0 + (end_top - top) * t * t * (3.0 - 2.0 * t)
    x = left + (right - left) * (1.5 * t * (1.0 - t) + t * t * t)
    if (height - y).abs() < 0.5 { return (x, y) }
  }

  none
}

test "a dotted cable takes no clicks from one that swings across it" {
  tab = open_scene(lore)
  tab.set_reduced_motion(true)
  tab.set_frame_rate(4)
  tab.click("Untangle")
  seen = picture(tab)
  y = seen.heights(each("Bo", "Cy"), x_of(tab, 1982))[0]
  points = seen.strands.filter(it => it.name == "Ann").filter_map(it => crossing(it, y))
  (x, _) =
    points.first_where(it => x_of(tab, 1981) < it.0 < x_of(tab, 1982)) else panic("she swings")
  expect [-1.0, 0.0, 1.0].map(by => chosen_at(tab, x + by, y)) == ["Ann", "Ann", "Ann"]
}

test "a real click on a cable chooses its player, with Fit or without" {
  tab = open_scene("Gulls: Ann Bo Cy, 1980, 1983")
  if each(false, true) { tab.click("Fit") }
  x = x_of(tab, 1981)
  press_at(tab, css("#braid"), x, picture(tab).heights("Bo", x)[0])
  expect tab.value(chooser) == "Bo"
}
