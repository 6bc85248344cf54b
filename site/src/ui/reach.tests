// A press can only do its own job if each control has a place to itself.
import test_tabs { BrowserTab, css }
import ./steps { chooser, narrow, open_page }

with test_tabs

// Both sides of the widths at which the layout changes are among these.
const widths: List<Int> = [320, 360, 390, 480, 600, 640, 700, 760, 768, 769, 800, 896, 1024, 1440]

// A part of the page that's open, and where the controls that can then be pressed are.
table Screen | within: Str {
  plain      | "main"
  adding     | "main"
  chosen     | "main"
  narrowed   | "main"
  correcting | "dialog"
}

fn bring_up(tab: BrowserTab, screen: Screen) {
  match screen {
    :plain => {}
    :adding => tab.click("Add stints")
    :chosen => tab.type(chooser, "Bea Lind")
    :narrowed => narrow(tab, band: "Two Sugars")
    :correcting => tab.click("Correct Cal Moreno in Night Ferry from 1978")
  }
}

test "at any width, no two controls overlap, and each button in the ledger is 24 pixels square" {
  set_time_limit(120s)
  screen = each(Screen.all)
  tab = open_page(has_touch: each(false, true))
  bring_up(tab, screen)
  for width in widths {
    tab.resize(width, 800)
    boxes = tab.bounding_boxes(css("{screen.within} :is(a, button, input, select)"))
    for i, box in boxes {
      expect (width, boxes[..i].filter(other => other.overlaps(box))) == (width, [])
    }

    expect tab.bounding_boxes(css("tbody button")).all(it => min(it.width, it.height) >= 24.0)
    expect not tab.overflows_horizontally(css("html"))
  }
}
