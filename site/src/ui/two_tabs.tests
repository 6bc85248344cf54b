// Two tabs share one scene. In most of these, one acts before it's told of the other's save.
import test_tabs { css, open_tab }
import ../shorthand { scene_of }
import ./reading { bundles_in }
import ./steps { Retyping, correct, enter, ledger_rows, open_scene, save_elsewhere, saved }

with test_tabs

test "removing a stint that has gone removes no other, and doesn't say that it did" {
  tab = open_scene("Gulls: Ann Bo, 1980, 1982")
  theirs = scene_of("Terns: Cy Di, 1980, 1982")
  save_elsewhere(tab, theirs)
  tab.click("Remove Ann in Gulls from 1980")
  expect saved(tab) == theirs
  expect not tab.is_visible("Put back")
  tab.click("Remove Cy in Terns from 1980")
  expect tab.is_visible("Put back")
}

test "a keeper's scene isn't taken for the example, and replaced without a question" {
  tab = open_tab("/")
  theirs = scene_of("Terns: Cy Di, 1980, 1982")
  save_elsewhere(tab, theirs)
  tab.click("Chart your own")
  expect saved(tab) == theirs
  expect tab.has_text(css("dialog"), "Its 2 stints will go")
}

type Control = add | correct | remove | put_back | undo | redo | retitle
type Replacement = new_scene | example | file

test "no control loses a stint that another tab has saved" {
  set_time_limit(120s)
  tab = open_scene("Gulls: Ann Bo Ed, 1980, 1982")
  tab.click("Remove Bo in Gulls from 1980")
  tab.click("Remove Ed in Gulls from 1980")
  control = each(Control.all)

  // This leaves something to redo, but it withdraws the offers of Put back.
  if control != :put_back { tab.click("Undo") }
  theirs = scene_of("Terns: Cy Di Flo Gus, 1980, 1982")
  save_elsewhere(tab, theirs)
  match control {
    :add => enter(tab, "Zed", "Rooks", "1999", "")
    :correct => correct(tab, "Ann in Gulls from 1980", Retyping { to: "1999" })
    :remove => tab.click("Remove Ann in Gulls from 1980")
    :put_back => tab.click(css(".toast:last-child button", text: "Put back"))
    :undo => tab.click("Undo")
    :redo => tab.click("Redo")
    :retitle => {
      tab.type("The scene's name", "Oban")
      tab.press("enter")
    }
  }

  expect saved(tab).stints().starts_with(theirs.stints())

  // Nor does taking that back.
  if not tab.is_disabled("Undo") { tab.click("Undo") }
  expect saved(tab) == theirs and tab.is_disabled("Undo")
}

test "nothing replaces another tab's scene without a yes, whatever this one shows" {
  set_time_limit(120s)
  tab = if each(false, true) { open_scene(each("", "Gulls: Ann, 1980,")) } else { open_tab("/") }
  theirs = scene_of("Terns: Cy Di, 1980, 1982")
  save_elsewhere(tab, theirs)
  tab.add_file("a.csv", "text/csv", "Player,Band,From,To\nBo,Auks,1980,".bytes)
  tab.click("Scene")
  match each(Replacement.all) {
    :new_scene => tab.click("Start a new scene")
    :example => tab.click("Show the example")
    :file => tab.type(css("input[type=file]"), "a.csv")
  }

  expect saved(tab) == theirs
  tab.click("Replace")
  expect saved(tab) != theirs
}

test "two tabs add to one scene, and neither can undo the other's work" {
  first = open_scene("Gulls: Ann, 1980, 1982")
  second = open_tab("/")
  enter(first, "Bo", "Gulls", "1980", "1982")
  enter(second, "Cy", "Gulls", "1980", "1982")
  expect bundles_in(first, 1981) == ["Gulls: Ann, Bo, Cy"] and first.is_disabled("Undo")
}

test "a save by another tab survives even before this one has heard of it" {
  tab = open_scene("Gulls: Ann, 1980, 1982")
  save_elsewhere(tab, scene_of("Gulls: Ann Bo, 1980, 1982"))
  enter(tab, "Cy", "Gulls", "1980", "1982")
  expect bundles_in(tab, 1981) == ["Gulls: Ann, Bo, Cy"]
}

test "a replacement isn't asked about again after another tab's change, and Undo keeps that change" {
  first = open_scene("Gulls: Ann, 1980, 1990")
  for control in ["Scene", "Start a new scene"] { first.click(control) }
  second = open_tab("/")
  enter(second, "Bo", "Gulls", "1982", "1984")
  first.click("Replace")
  expect first.is_visible("The stage is empty") and not first.is_visible("Replace this scene?")
  first.click("Undo")
  for tab in [first, second] {
    expect ledger_rows(tab) == ["Ann Gulls Guitar", "Bo Gulls Guitar"]
  }
}
