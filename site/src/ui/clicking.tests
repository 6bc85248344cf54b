// Real clicks and taps on the cables.
import test_tabs { BrowserTab, css, open_tab }
import ./reading { number, picture, x_of }

with test_tabs

const chooser = "Pull a career straight"

// Who is chosen by a press at this point of the chart. They're let go again.
fn chosen_at(tab: BrowserTab, x: F64, y: F64, by_finger: Bool = false) -> Text {
  if by_finger {
    tab.finger_down(css("#braid"), x, y)
    tab.finger_up()
  } else {
    tab.point_at(css("#braid"), x, y)
    tab.pointer_down()
    tab.pointer_up()
  }

  chosen = tab.value(chooser)
  if chosen != "" { tab.type(chooser, "") }
  chosen
}

test "each of 22 clicks in a row along a dotted cable chooses its player, with Fit or without" {
  set_time_limit(120s)
  tab = open_tab("/")
  tab.resize(1440, 900)
  tab.set_reduced_motion(true)
  if each(false, true) { tab.click("Fit") }
  pixel = number(tab, "#braid", "width") / tab.bounding_box(css("#braid")).width
  start = x_of(tab, 1992) - 11.0 * pixel
  [y] = picture(tab).heights("Mara Quinn", start) else panic("she has one cable")
  chosen = List.filled_by(22, i => chosen_at(tab, start + F64(i) * pixel, y))
  expect chosen.count(it => it == "Mara Quinn") == 22
}
