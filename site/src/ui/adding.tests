import test_tabs { css, open_tab, role }
import ./reading { bundles_in }
import ./steps { enter, open_scene }

with test_tabs

test "a lineup is entered by changing just the name, and is still there after a reload" {
  tab = open_scene("")
  expect tab.is_visible("The stage is empty")
  enter(tab, "Ann", "Gulls", "1980", "1982")
  expect tab.is_focused(css("#new-player")) and not tab.is_visible("The stage is empty")
  tab.type(css("#new-player"), "Bo")
  tab.press("enter")
  tab.type("The scene's name", "Oban")
  tab.press("enter")
  tab.reload()
  expect bundles_in(tab, 1982) == ["Gulls: Ann, Bo"]
  expect tab.texts(css("#census")) == ["2 players · 1 band · 1980–1982"]
  expect tab.value("The scene's name") == "Oban"
}

test "a mistake is explained at its field, and nothing that was typed is lost" {
  tab = open_scene("Gulls: Ann, 1980, 1982")
  enter(tab, "Bo", "Gulls", "1982", "1981")
  expect tab.is_visible("They can't have left before they joined.")
    and tab.is_focused(css("#new-to"))
  expect bundles_in(tab, 1982) == ["Gulls: Ann"]
  tab.click("Close")
  tab.click("Add stints")
  tab.type(css("#new-to"), "1982")
  tab.click("Add")
  expect bundles_in(tab, 1982) == ["Gulls: Ann, Bo"]
}

test "a stint that's entered twice is kept once" {
  tab = open_scene("Gulls: Ann, 1980, 1982")
  enter(tab, "ann", " GULLS", "1980", "1982")
  expect tab.is_visible("That stint is already here.") and tab.is_disabled("Undo")
}

test "known names are offered" {
  tab = open_tab("/")
  tab.click("Add stints")
  tab.type(css("#new-band"), "ferry")
  expect tab.texts(css("[role=option]")) == ["Night Ferry", "Ferry Dogs"]
  tab.click(role(:option, "Ferry Dogs"))
  expect tab.value(css("#new-band")) == "Ferry Dogs"
}
