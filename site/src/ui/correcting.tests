// A correction is open in one tab, while another changes the scene. ledger.tests has the rest.
import test_tabs { BrowserTab, css, open_tab, wait }
import ../shorthand { scene_of, stints_of }
import ./steps {
  Retyping, begin_correcting, caption, correct, enter, narrow, open_csv, open_scene, save_elsewhere,
  saved,
}

with test_tabs

const news = "The stint was changed in another tab, so your correction wasn't saved."

fn correcting_ann() -> BrowserTab {
  tab = open_scene("Gulls: Ann Bo, 1980, 1990")
  begin_correcting(tab, "Ann in Gulls from 1980", Retyping { to: "1984" })
  tab
}

table Meanwhile | leaves: Str {
  replace       | "Rooks: Zed, 2000, 2001"
  correct       | "Gulls: Ann, 1981, 1990; Gulls: Bo, 1980, 1990"
  remove        | "Gulls: Bo, 1980, 1990"
  start_afresh  | "Rooks: Zed, 2000,"
}

test "a correction closes for good, and says why, once another tab has changed its stint" {
  set_time_limit(120s)
  (tab, meanwhile) = (correcting_ann(), each(Meanwhile.all))
  other = open_tab("/")
  match meanwhile {
    :replace => {
      open_csv(
        other,
        "Oban.csv",
        "Player,Band,Instrument,From,To\nZed,Rooks,Guitar,2000,2001".bytes,
      )
      other.click("Replace")
    }
    :correct => correct(other, "Ann in Gulls from 1980", Retyping { from: "1981" })
    :remove => other.click("Remove Ann in Gulls from 1980")
    :start_afresh => {
      for control in ["Scene", "Start a new scene", "Replace"] { other.click(control) }
      enter(other, "Zed", "Rooks", "2000", "")
    }
  }

  // The keeper may be away for a while.
  wait(30s)
  if tab.is_visible("Correct a stint") { tab.click("Save") }
  expect saved(tab).stints() == stints_of(meanwhile.leaves)
  expect not tab.is_visible("Correct a stint") and tab.is_visible(news)
}

test "a correction is saved though another tab has changed another stint" {
  tab = correcting_ann()
  correct(open_tab("/"), "Bo in Gulls from 1980", Retyping { from: "1981" })
  tab.click("Save")
  expect saved(tab).stints() == stints_of("Gulls: Ann, 1980, 1984; Gulls: Bo, 1981, 1990")
  expect not tab.is_visible("Correct a stint") and not tab.is_visible(news)
}

// What another tab may save, and the scene that Save should then make of it. That's none if Ann's
// stint isn't there as it was. Her place in the scene, and so her entry's id, doesn't matter.
const other_scenes: List<(Text, Text?)> = [
  ("", none),
  ("Gulls: Bo, 1980, 1990", none),
  ("Gulls: Ann Bo, 1980, Dec 1990", none),
  ("Gulls: ANN Bo, 1980, 1990", none),
  ("Terns: Ann Bo, 1980, 1990", none),
  ("Gulls: Ann Cy, 2000, 2001; Rooks: Ann, 2002,", none),
  ("Gulls: Ann, 1980, 1990", "Skuas: Zoe, 1980, 1984"),
  ("Gulls: Cy Ann, 1980, 1990", "Skuas: Cy, 1980, 1990; Skuas: Zoe, 1980, 1984"),
  ("Auks: Ann, 1970,; Gulls: Ann, 1980, 1990", "Auks: Zoe, 1970,; Skuas: Zoe, 1980, 1984"),
]

fn renaming_ann_and_gulls() -> BrowserTab {
  tab = open_scene("Gulls: Ann Bo, 1980, 1990")
  narrow(tab, band: "Gulls")
  typed = Retyping { player: "Zoe", band: "Skuas", to: "1984", everywhere: ["Ann", "Gulls"] }
  begin_correcting(tab, "Ann in Gulls from 1980", typed)
  tab
}

test "a correction changes and renames only in a scene that still has its stint" {
  set_time_limit(120s)
  ((lore, corrected), is_heard) = (each(other_scenes), each(true, false))
  (tab, theirs) = (renaming_ann_and_gulls(), scene_of(lore))
  save_elsewhere(tab, theirs, is_heard: is_heard)
  expect tab.is_visible("Correct a stint") == (corrected is not none or not is_heard)
  if tab.is_visible("Correct a stint") { tab.click("Save") }
  expect not tab.is_visible("Correct a stint")
  if corrected is some(wanted) {
    expect saved(tab).stints() == stints_of(wanted) and tab.texts(css(".toast")) == []
    expect caption(tab).starts_with("Skuas' family")
  } else {
    expect saved(tab) == theirs and tab.count(css(".toast", showing: news)) == 1
    expect tab.is_disabled("Undo")
    expect caption(tab).starts_with("Gulls' family") == theirs.bands().has("Gulls")
  }
}

test "a correction stays closed though its stint comes back, and a new one works" {
  tab = correcting_ann()
  for lore in [each("", "Gulls: Bo, 1980, 1990"), "Gulls: Ann Bo, 1980, 1990"] {
    save_elsewhere(tab, scene_of(lore), is_heard: true)
  }

  expect not tab.is_visible("Correct a stint") and tab.is_visible(news)
  correct(tab, "Ann in Gulls from 1980", Retyping { from: "1981" })
  expect saved(tab).stints() == stints_of("Gulls: Ann, 1981, 1990; Gulls: Bo, 1980, 1990")
  expect not tab.is_visible(news)
}

test "a mistake in a correction doesn't keep it open once its stint has gone" {
  tab = correcting_ann()
  tab.type(css("#fix-to"), "soon")
  save_elsewhere(tab, scene_of("Gulls: Bo, 1980, 1990"))
  tab.click("Save")
  expect not tab.is_visible("Correct a stint") and tab.is_visible(news)
}
