// A press can only do its own job if each control has a place to itself.
import test_tabs { BrowserTab, css, open_tab }
import ./steps { chooser, narrow, open_page, open_scene, press_at, saved }

with test_tabs

// Both sides of the widths at which the layout changes are among these.
const widths: List<Int> = [320, 360, 390, 480, 600, 640, 700, 760, 768, 769, 800, 896, 1024, 1440]

// A part of the page that's open, and where the controls that can then be pressed are.
table Screen | within: Str {
  plain      | "main"
  adding     | "main"
  chosen     | "main"
  narrowed   | "main"
  correcting | "dialog"
}

fn bring_up(tab: BrowserTab, screen: Screen) {
  match screen {
    :plain => {}
    :adding => tab.click("Add stints")
    :chosen => tab.type(chooser, "Bea Lind")
    :narrowed => narrow(tab, band: "Two Sugars")
    :correcting => tab.click("Correct Cal Moreno in Night Ferry from 1978")
  }
}

test "at any width, no two controls overlap, and each button in the ledger is 24 pixels square" {
  set_time_limit(120s)
  screen = each(Screen.all)
  tab = open_page(has_touch: each(false, true))
  bring_up(tab, screen)
  for width in widths {
    tab.resize(width, 800)
    boxes = tab.bounding_boxes(css("{screen.within} :is(a, button, input, select)"))
    for i, box in boxes {
      expect (width, boxes[..i].filter(other => other.overlaps(box))) == (width, [])
    }

    expect tab.bounding_boxes(css("tbody button")).all(it => min(it.width, it.height) >= 24.0)
    expect not tab.overflows_horizontally(css("html"))
  }
}

test "the controls take one line on a small laptop" {
  tab = open_tab("/")
  tab.resize(1000, 800)
  narrower = tab.bounding_box("Narrow")
  expect tab.bounding_box("Fit").y < narrower.y + narrower.height
}

// Presses a button's center, the middles of its sides and its corners. `after` follows each press.
fn press_all_over(tab: BrowserTab, button: Str, by_finger: Bool, after: fn()) {
  box = tab.bounding_box(button)
  for x in [box.width / 2.0, 1.0, box.width - 1.0] {
    for y in [box.height / 2.0, 1.0, box.height - 1.0] {
      press_at(tab, button, x, y, by_finger: by_finger)
      after()
    }
  }
}

test "a press anywhere on the pencil only corrects, and anywhere on the bin only removes" {
  set_time_limit(120s)
  (width, by_finger) = (each(320, 390, 700, 760, 800, 1440), each(false, true))
  tab = open_scene("Gulls: Ann Bo, 1980, 1990", has_touch: by_finger)
  tab.resize(width, 800)
  press_all_over(tab, "Correct Ann in Gulls from 1980", by_finger, () => {
    expect tab.is_visible("Correct a stint") and saved(tab).players() == ["Ann", "Bo"]
    tab.click("Cancel")
  })

  press_all_over(tab, "Remove Ann in Gulls from 1980", by_finger, () => {
    expect not tab.is_visible("Correct a stint") and saved(tab).players() == ["Bo"]
    tab.press_in("Undo", "enter")
  })
}
