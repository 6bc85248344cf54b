import test_tabs { css }
import ./reading { bundles_in }
import ./steps { Retyping, correct, open_scene }

with test_tabs

const lore = "Gulls: Ann, Oct 1980, 1982; Gulls: Bo, 1980, Mar 1982; Terns: Ann, 1981,"

test "the ledger lists the stints as they were typed, earliest first" {
  tab = open_scene(lore)
  expect tab.texts(css("tbody td")).filter(cell => cell != "").join("|")
    == "Bo|Gulls|Guitar|1980|Mar 1982|Ann|Gulls|Guitar|Oct 1980|1982|Ann|Terns|Guitar|1981|still playing"
}

test "putting a stint back doesn't undo a later removal" {
  tab = open_scene(lore)
  tab.click("Remove Bo in Gulls from 1980")
  tab.click("Remove Ann in Terns from 1981")
  expect bundles_in(tab, 1981) == ["Gulls: Ann"]

  // The oldest toast is the last.
  tab.click(css(".toast:last-child button", text: "Put back"))
  expect bundles_in(tab, 1981) == ["Gulls: Ann, Bo"]
}

test "a double click removes one stint" {
  tab = open_scene(lore)
  pressed = tab.bounding_box("Remove Bo in Gulls from 1980")
  tab.double_click("Remove Bo in Gulls from 1980")
  expect tab.bounding_box("Remove Ann in Gulls from Oct 1980").x == pressed.x
  expect bundles_in(tab, 1981) == ["Gulls: Ann", "Terns: Ann"]
}

test "a new name goes to one stint, unless it's asked for everywhere" {
  (everywhere, in_terns) = each((List<Text>(), "Ann"), (["Ann"], "Zoe"))
  tab = open_scene(lore)
  correct(tab, "Ann in Gulls from Oct 1980", Retyping { player: "Zoe", everywhere })
  expect bundles_in(tab, 1981) == ["Gulls: Bo, Zoe", "Terns: {in_terns}"]
}

test "a correction that's refused and then abandoned leaves no trace" {
  tab = open_scene(lore)
  correct(tab, "Bo in Gulls from 1980", Retyping { from: "1990" })
  expect tab.is_visible("They can't have left before they joined.")
  tab.press("escape")
  expect tab.is_disabled("Undo")
  tab.click("Correct Ann in Terns from 1981")
  expect tab.value(css("#fix-from")) == "1981" and tab.value(css("#fix-to")) == ""
}

test "a band can be renamed for all of its members" {
  tab = open_scene(lore)
  correct(tab, "Bo in Gulls from 1980", Retyping { band: "Skuas", everywhere: ["Gulls"] })
  expect bundles_in(tab, 1981) == ["Skuas: Ann, Bo", "Terns: Ann"]
}

test "a misspelled stint that's corrected into one that's there is kept once" {
  tab = open_scene("Gulls: Ann Anne Bo, 1980, 1982")
  correct(tab, "Anne in Gulls from 1980", Retyping { player: "Ann" })
  expect tab.count(css("tbody tr")) == 2
  tab.click("Remove Ann in Gulls from 1980")
  expect bundles_in(tab, 1981) == ["Gulls: Bo"]
}
