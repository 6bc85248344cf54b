// What a keeper does on the page, for tests to share.
import json
import test_tabs { BrowserTab, css }
import ../scene { Scene }

pub fn enter(tab: BrowserTab, player: Str, band: Str, from: Str, to: Str) {
  tab.click("Add stints")
  for (field, text) in [("player", player), ("band", band), ("from", from), ("to", to)] {
    tab.type(css("#new-{field}"), text)
  }

  tab.click("Add")
}

pub fn narrow(tab: BrowserTab, band: Str = "", player: Str = "", first: Str = "", last: Str = "") {
  tab.click("Narrow")
  tab.type("A band's family", band)
  if player != "" or band == "" { tab.type("Or a player's bands", player) }
  tab.type("First year", first)
  tab.type("Last year", last)
  tab.click("Show these")
}

// What the line above the chart says is chosen, and how much is shown.
pub fn caption(tab: BrowserTab) -> Text { tab.texts(css("#caption [role=status]")).join("") }

pub fn open_csv(tab: BrowserTab, name: Str, contents: [u8]) {
  tab.add_file(name, "text/csv", contents)
  tab.click("Scene")
  tab.type(css("input[type=file]"), name)
}

pub fn download(tab: BrowserTab) -> Text {
  tab.click("Scene")
  tab.click("Download as CSV")
  tab.downloads().last()?.text() else panic("nothing was downloaded")
}

// The ledger's rows, each as its player, its band and its instrument.
pub fn ledger_rows(tab: BrowserTab) -> List<Text> {
  cells = tab.texts(css("tbody td:nth-child(-n + 3)"))
  cells.chunks(3).map(row => row.join(" "))
}

pub fn save_elsewhere(tab: BrowserTab, theirs: Scene, is_heard: Bool = false) {
  tab.store(:local, "scene", json.encode(theirs), is_heard: is_heard)
}

pub fn saved(tab: BrowserTab) -> Scene {
  json.decode<Scene>(tab.stored(:local, "scene") else panic("nothing is saved"))
}
