import test_tabs { BrowserTab, css }
import ./reading { open_scene, picture, x_of }
import ./steps { saved }

with test_tabs

const lore = "Gulls: Ann, Oct 1980, 1982; Gulls: Bo, 1980, Mar 1982; Terns: Ann, 1981,"

fn bundles(tab: BrowserTab) -> List<Text> { picture(tab).bundles(x_of(tab, 1981)) }

test "the ledger lists the stints as they were typed, earliest first" {
  tab = open_scene(lore)
  expect tab.texts(css("tbody td")).filter(cell => cell != "").join("|")
    == "Bo|Gulls|Guitar|1980|Mar 1982|Ann|Gulls|Guitar|Oct 1980|1982|Ann|Terns|Guitar|1981|still playing"
}

test "putting a stint back doesn't undo a later removal" {
  tab = open_scene(lore)
  tab.click("Remove Bo in Gulls from 1980")
  tab.click("Remove Ann in Terns from 1981")
  expect bundles(tab) == ["Gulls: Ann"]

  // The oldest toast is the last.
  tab.click(css(".toast:last-child button", text: "Put back"))
  expect bundles(tab) == ["Gulls: Ann, Bo"]
}

test "a double click removes one stint" {
  tab = open_scene(lore)
  pressed = tab.bounding_box("Remove Bo in Gulls from 1980")
  tab.double_click("Remove Bo in Gulls from 1980")
  expect tab.bounding_box("Remove Ann in Gulls from Oct 1980").x == pressed.x
  expect bundles(tab) == ["Gulls: Ann", "Terns: Ann"]
}

test "a new name goes to one stint, unless it's asked for everywhere" {
  (everywhere, in_terns) = each((false, "Ann"), (true, "Zoe"))
  tab = open_scene(lore)
  tab.click("Correct Ann in Gulls from Oct 1980")
  tab.type(css("#fix-player"), "Zoe")
  if everywhere { tab.click("Rename Ann in every stint") }
  tab.click("Save")
  expect bundles(tab) == ["Gulls: Bo, Zoe", "Terns: {in_terns}"]
}

test "a correction that's refused and then abandoned leaves no trace" {
  tab = open_scene(lore)
  tab.click("Correct Bo in Gulls from 1980")
  tab.type(css("#fix-from"), "1990")
  tab.click("Save")
  expect tab.is_visible("They can't have left before they joined.")
  tab.press("escape")
  expect tab.is_disabled("Undo")
  tab.click("Correct Ann in Terns from 1981")
  expect tab.value(css("#fix-from")) == "1981" and tab.value(css("#fix-to")) == ""
}

test "a band can be renamed for all of its members" {
  tab = open_scene(lore)
  tab.click("Correct Bo in Gulls from 1980")
  tab.type(css("#fix-band"), "Skuas")
  tab.click("Rename Gulls in every stint")
  tab.click("Save")
  expect bundles(tab) == ["Skuas: Ann, Bo", "Terns: Ann"]
}

test "a misspelled stint that's corrected into one that's there is kept once" {
  tab = open_scene("Gulls: Ann Anne Bo, 1980, 1982")
  tab.click("Correct Anne in Gulls from 1980")
  tab.type(css("#fix-player"), "Ann")
  tab.click("Save")
  expect tab.count(css("tbody tr")) == 2
  tab.click("Remove Ann in Gulls from 1980")
  expect bundles(tab) == ["Gulls: Bo"]
}

// Presses a button's center, the middles of its sides and its corners. `after` follows each press.
fn press_all_over(tab: BrowserTab, button: Str, by_finger: Bool, after: fn()) {
  box = tab.bounding_box(button)
  for x in [box.width / 2.0, 1.0, box.width - 1.0] {
    for y in [box.height / 2.0, 1.0, box.height - 1.0] {
      if by_finger {
        tab.finger_down(button, x, y)
        tab.finger_up()
      } else {
        tab.point_at(button, x, y)
        tab.pointer_down()
        tab.pointer_up()
      }

      after()
    }
  }
}

test "a press anywhere on the pencil only corrects, and anywhere on the bin only removes" {
  set_time_limit(120s)
  (width, by_finger) = (each(320, 390, 700, 760, 800, 1440), each(false, true))
  tab = open_scene("Gulls: Ann Bo, 1980, 1990", has_touch: by_finger)
  tab.resize(width, 800)
  press_all_over(tab, "Correct Ann in Gulls from 1980", by_finger, () => {
    expect tab.is_visible("Correct a stint") and saved(tab).players() == ["Ann", "Bo"]
    tab.click("Cancel")
  })

  press_all_over(tab, "Remove Ann in Gulls from 1980", by_finger, () => {
    expect not tab.is_visible("Correct a stint") and saved(tab).players() == ["Bo"]
    tab.press_in("Undo", "enter")
  })
}
