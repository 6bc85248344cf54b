// Put back only returns a stint to the scene that it left, under names that still stand.
import test_tabs { BrowserTab, css }
import ../scene { Scene }
import ../shorthand { stints_of }
import ./steps {
  Retyping, begin_correcting, correct, enter, ledger_rows, open_csv, open_scene, save_elsewhere,
  saved,
}

with test_tabs

const terns = "Player,Band,Instrument,From,To\nDi,Terns,Bass,1980,1984\nEd,Terns,Bass,1980,1984"

fn gulls_without_ann() -> BrowserTab {
  tab = open_scene("Gulls: Ann Bo Cy, 1980, 1984")
  tab.click("Remove Ann in Gulls from 1980")
  expect tab.is_visible("Put back")
  tab
}

test "a stint can't be put back in another town" {
  tab = gulls_without_ann()
  open_csv(tab, "a.csv", terns.bytes)
  tab.click("Replace")
  expect not tab.is_visible("Put back")
  expect ledger_rows(tab) == ["Di Terns Bass", "Ed Terns Bass"]
}

test "a replacement that's canceled leaves the offer working" {
  tab = gulls_without_ann()
  open_csv(tab, "a.csv", terns.bytes)
  tab.click("Cancel")
  tab.click("Put back")
  expect ledger_rows(tab) == ["Bo Gulls Guitar", "Cy Gulls Guitar", "Ann Gulls Guitar"]
}

test "a stint can't be put back under its band's old name, but Undo still reaches it" {
  tab = gulls_without_ann()
  correct(tab, "Bo in Gulls from 1980", Retyping { band: "Skuas", everywhere: ["Gulls"] })
  expect not tab.is_visible("Put back")
  expect ledger_rows(tab) == ["Bo Skuas Guitar", "Cy Skuas Guitar"]
  for _ in 0..2 { tab.click("Undo") }
  expect ledger_rows(tab) == ["Ann Gulls Guitar", "Bo Gulls Guitar", "Cy Gulls Guitar"]
}

test "a second removal leaves both offers standing" {
  tab = gulls_without_ann()
  tab.click("Remove Bo in Gulls from 1980")
  expect tab.count("Put back") == 2
  tab.click(css(".toast:last-child button", text: "Put back"))
  expect ledger_rows(tab) == ["Cy Gulls Guitar", "Ann Gulls Guitar"]
}

// All that can happen between a removal and Put back, and whether the offer is to work afterward.
table Step              | keeps_offers: Bool {
  add                   | true
  retitle               | true
  abandoned_correction  | true
  canceled_replacement  | true
  refused_file          | true
  nothing_to_redo       | true
  correction            | false
  correction_of_nothing | false
  undo                  | false
  undo_and_redo_by_keys | false
  new_scene             | false
  example               | false
  file                  | false
  other_tab             | false
  other_tab_unheard     | false
}

fn carry_out(tab: BrowserTab, step: Step) {
  match step {
    :add => enter(tab, "Ed", "Auks", "1990", "1991")
    :retitle => {
      tab.type("The scene's name", "Oban")
      tab.press("enter")
    }
    :abandoned_correction => {
      begin_correcting(tab, "Di in Gulls from 1980", Retyping { to: "1985" })
      tab.click("Cancel")
    }
    :correction => correct(tab, "Di in Gulls from 1980", Retyping { to: "1985" })
    :correction_of_nothing => correct(tab, "Di in Gulls from 1980", Retyping {})
    :canceled_replacement | :new_scene | :example => {
      tab.click("Scene")
      tab.click(if step == :example { "Show the example" } else { "Start a new scene" })
      tab.click(if step == :canceled_replacement { "Cancel" } else { "Replace" })
    }
    :refused_file => open_csv(tab, "a.csv", "Name,Group".bytes)
    :file => {
      open_csv(tab, "a.csv", terns.bytes)
      tab.click("Replace")
    }
    :nothing_to_redo => tab.press_in("Scene", "ctrl+shift+z")
    :undo => tab.click("Undo")
    :undo_and_redo_by_keys => for key in ["ctrl+z", "ctrl+shift+z"] { tab.press_in("Scene", key) }
    :other_tab | :other_tab_unheard => {
      save_elsewhere(tab, Scene { ..saved(tab), title: "Oban" }, is_heard: step == :other_tab)
    }
  }
}

test "whatever has happened since, the offers put back just the stints that still belong" {
  set_time_limit(5m)
  step = each(Step.all)
  tab = open_scene("Gulls: Ann Bo Cy Di, 1980, 1984")
  for player in ["Ann", "Bo"] { tab.press_in("Remove {player} in Gulls from 1980", "enter") }
  carry_out(tab, step)
  returning = stints_of(if step.keeps_offers { "Gulls: Ann Bo, 1980, 1984" } else { "" })
  wanted = saved(tab).stints() + returning

  // A tab that hasn't heard can't know to withdraw them.
  if step != :other_tab_unheard { expect tab.count("Put back") == returning.size }

  // An offer that's made afterward always works, even if that removal is how the tab hears.
  if each(false, true) and step != :new_scene {
    tab.press_in(css("tbody tr:first-child [data-tip=Remove]"), "enter")
  }

  while tab.is_visible("Put back") {
    tab.press("f8")
    tab.press("enter")
  }

  expect Set.of(saved(tab).stints()) == Set.of(wanted)
}
