// A year with more stages than the window has room for.
import test_tabs { BrowserTab, css, wait }
import ./steps { open_scene }

with test_tabs

const onward = "Show stages to the right"
const back = "Show stages to the left"

type Means = mouse | finger | keyboard

// Each band has four players of its own.
fn bands(count: Size) -> Text {
  List.filled_by(count, i => "Band {i + 1}: A{i} B{i} C{i} D{i}, 1990, 1991").join(";")
}

// The stages that are wholly in view, counting from 1.
fn in_view(tab: BrowserTab) -> List<Int> {
  wait(100ms)
  frame = tab.bounding_box(css(".stages"))
  var seen = List<Int>()
  for i, stage in tab.bounding_boxes(css(".stage")) {
    if frame.x - 1.0 <= stage.x and stage.x + stage.width <= frame.x + frame.width + 1.0 {
      seen.push(i + 1)
    }
  }

  seen
}

test "a year with eight lineups says so, and its eighth stage can be brought into view" {
  (width, presses) = each((1440, 1), (390, 7))
  tab = open_scene(bands(8))
  tab.resize(width, 900)
  expect tab.is_visible("8 lineups") and not in_view(tab).has(8)
  for _ in 0..presses { tab.click(onward) }
  expect in_view(tab).has(8) and tab.value("Year") == "1990"
}

// Also expects the page to say how many stages are out of view, and to say nothing if there are
// none.
fn accounted_for(tab: BrowserTab) -> List<Int> {
  seen = in_view(tab)
  unseen = tab.count(css(".stage")) - seen.size
  expect tab.texts(css(".pager")) == if unseen == 0 { [] } else { ["{unseen} out of view"] }
  seen
}

test "a mouse, a finger and the keyboard each reach every stage, there and back" {
  set_time_limit(120s)
  (count, width) = each((6, 1440), (9, 800), (3, 390))
  means = each(Means.mouse, :finger, :keyboard)
  tab = open_scene(bands(count), has_touch: means == :finger)
  tab.resize(width, 900)
  for button in [onward, back] {
    var seen = Set.of(accounted_for(tab))
    if means == :keyboard { tab.focus(button) }
    while tab.attribute(button, "aria-disabled") != "true" {
      match means {
        :mouse => tab.click(button)
        :finger => tab.tap(button)
        :keyboard => tab.press("enter")
      }

      fresh = accounted_for(tab).filter(stage => not seen.has(stage))
      expect fresh != [] and tab.value("Year") == "1990"
      for stage in fresh { seen.add(stage) }
    }

    expect seen.size == count and (means != :keyboard or tab.is_focused(button))
  }
}

test "the counts follow the year, the window and the wheel" {
  tab = open_scene("{bands(7)}; Auks: Ann, 1993, 1993")
  tab.resize(1440, 900)
  expect accounted_for(tab) == [1, 2, 3, 4, 5] and tab.is_visible("7 lineups")
  tab.scroll_by(css(".stages"), 20.0, 0.0)
  expect accounted_for(tab) == [2, 3, 4, 5]
  tab.hover(css(".tick", text: "1992"))
  expect tab.is_visible("0 lineups") and tab.count(css(".pager")) == 0
  tab.hover(css(".tick", text: "1993"))
  expect accounted_for(tab) == [1] and tab.is_visible("1 lineup")
  tab.hover(css(".tick", text: "1991"))
  expect accounted_for(tab).size == 5
  tab.resize(1650, 900)
  expect accounted_for(tab).size == 6
  tab.resize(2000, 900)
  expect accounted_for(tab).size == 7
}

test "a stage that's wider than a phone is shown a part at a time, and the next isn't skipped" {
  tab = open_scene("Auks: A B C D E F G H I J K L, 1990, 1990; Gulls: Ann, 1990, 1990")
  tab.resize(390, 900)
  expect accounted_for(tab) == []
  tab.click(onward)
  last = tab.bounding_box("L, Guitar, Auks")
  expect accounted_for(tab) == [] and 0.0 < last.x < 378.0 - last.width
  tab.click(onward)
  expect accounted_for(tab) == [2]
}

test "a swipe moves the stages, and not the year" {
  tab = open_scene(bands(2), has_touch: true)
  tab.resize(390, 1000)
  expect accounted_for(tab) == [1]
  tab.finger_down(css(".stages"), 300.0, 130.0)
  tab.finger_move(css(".stages"), 50.0, 130.0)
  tab.finger_up()
  expect accounted_for(tab) == [2] and tab.value("Year") == "1990"
}
