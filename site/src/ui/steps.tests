// What a keeper does on the page, for tests to share.
import json
import test_tabs { BrowserTab, css, open_blank_tab }
import ../scene { Scene }
import ../shorthand { scene_of }

pub const chooser = "Pull a career straight"

// What's typed over a stint's fields, and the names for which "in every stint" is ticked.
pub data Retyping {
  player: Text? = none,
  band: Text? = none,
  from: Text? = none,
  to: Text? = none,
  everywhere: List<Text> = [],
}

// Opens the page in a browser that has this save. With none, the page shows the example.
pub fn open_page(
  save: Text? = none,
  has_touch: Bool = false,
  window: (Int, Int)? = none,
) -> BrowserTab {
  tab = open_blank_tab()
  if has_touch { tab.add_touch_screen() }
  if window is some((width, height)) { tab.resize(width, height) }
  if save is some(text) { tab.store(:local, "scene", text) }
  tab.visit("/")
  tab
}

pub fn open_scene(lore: Str, has_touch: Bool = false) -> BrowserTab {
  open_page(save: json.encode(scene_of(lore)), has_touch: has_touch)
}

// Presses a point, as a real pointer does, so whatever lies on top there gets the press.
pub fn press_at(tab: BrowserTab, target: Str, x: F64, y: F64, by_finger: Bool = false) {
  if by_finger {
    tab.finger_down(target, x, y)
    tab.finger_up()
  } else {
    tab.point_at(target, x, y)
    tab.pointer_down()
    tab.pointer_up()
  }
}

pub fn enter(tab: BrowserTab, player: Str, band: Str, from: Str, to: Str) {
  tab.click("Add stints")
  for (field, text) in [("player", player), ("band", band), ("from", from), ("to", to)] {
    tab.type(css("#new-{field}"), text)
  }

  tab.click("Add")
}

// `stint` is worded as on the ledger's buttons, as in "Ann in Gulls from 1980".
pub fn correct(tab: BrowserTab, stint: Str, typed: Retyping) {
  begin_correcting(tab, stint, typed)
  tab.click("Save")
}

pub fn begin_correcting(tab: BrowserTab, stint: Str, typed: Retyping) {
  tab.click("Correct {stint}")
  fields = [("player", typed.player), ("band", typed.band), ("from", typed.from), ("to", typed.to)]
  for (field, retyped) in fields {
    if retyped is some(text) { tab.type(css("#fix-{field}"), text) }
  }

  for name in typed.everywhere { tab.click("Rename {name} in every stint") }
}

pub fn narrow(tab: BrowserTab, band: Str = "", player: Str = "", first: Str = "", last: Str = "") {
  tab.click("Narrow")
  tab.type("A band's family", band)
  if player != "" or band == "" { tab.type("Or a player's bands", player) }
  tab.type("First year", first)
  tab.type("Last year", last)
  tab.click("Show these")
}

// What the line above the chart says is chosen, and how much is shown.
pub fn caption(tab: BrowserTab) -> Text { tab.texts(css("#caption [role=status]")).join("") }

pub fn open_csv(tab: BrowserTab, name: Str, contents: [u8]) {
  tab.add_file(name, "text/csv", contents)
  tab.click("Scene")
  tab.type(css("input[type=file]"), name)
}

pub fn download(tab: BrowserTab) -> Text {
  tab.click("Scene")
  tab.click("Download as CSV")
  tab.downloads().last()?.text() else panic("nothing was downloaded")
}

// The ledger's rows, each as its player, its band and its instrument.
pub fn ledger_rows(tab: BrowserTab) -> List<Text> {
  cells = tab.texts(css("tbody td:nth-child(-n + 3)"))
  cells.chunks(3).map(row => row.join(" "))
}

pub fn save_elsewhere(tab: BrowserTab, theirs: Scene, is_heard: Bool = false) {
  tab.store(:local, "scene", json.encode(theirs), is_heard: is_heard)
}

pub fn saved(tab: BrowserTab) -> Scene {
  json.decode<Scene>(tab.stored(:local, "scene") else panic("nothing is saved"))
}
