// A year with more stages than the window has room for.
import test_tabs { BrowserTab, css, wait }
import ./reading { open_scene }

with test_tabs

const onward = "Show stages to the right"

// Each band has four players of its own.
fn bands(count: Size) -> Text {
  List.filled_by(count, i => "Band {i + 1}: A{i} B{i} C{i} D{i}, 1990, 1991").join(";")
}

// The stages that are wholly in view, counting from 1.
fn in_view(tab: BrowserTab) -> List<Int> {
  wait(100ms)
  frame = tab.bounding_box(css(".stages"))
  var whole = List<Int>()
  for i, stage in tab.bounding_boxes(css(".stage")) {
    if frame.x - 1.0 <= stage.x and stage.x + stage.width <= frame.x + frame.width + 1.0 {
      whole.push(i + 1)
    }
  }

  whole
}

test "a year with eight lineups says so, and its eighth stage can be brought into view" {
  (width, presses) = each((1440, 1), (390, 7))
  tab = open_scene(bands(8))
  tab.resize(width, 900)
  expect tab.is_visible("8 lineups") and not in_view(tab).has(8)
  for _ in 0..presses { tab.click(onward) }
  expect in_view(tab).has(8) and tab.value("Year") == "1990"
}
