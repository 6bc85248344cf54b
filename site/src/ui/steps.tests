// What a keeper does on the page, for tests to share.
import json
import test_tabs { BrowserTab, css }
import ../scene { Scene }

pub fn enter(tab: BrowserTab, player: Str, band: Str, from: Str, to: Str) {
  tab.click("Add stints")
  for (field, text) in [("player", player), ("band", band), ("from", from), ("to", to)] {
    tab.type(css("#new-{field}"), text)
  }

  tab.click("Add")
}

pub fn open_csv(tab: BrowserTab, name: Str, contents: [u8]) {
  tab.add_file(name, "text/csv", contents)
  tab.click("Scene")
  tab.type(css("input[type=file]"), name)
}

// The ledger's rows, each as its player, its band and its instrument.
pub fn ledger_rows(tab: BrowserTab) -> List<Text> {
  cells = tab.texts(css("tbody td:nth-child(-n + 3)"))
  cells.chunks(3).map(row => row.join(" "))
}

pub fn save_elsewhere(tab: BrowserTab, theirs: Scene, is_heard: Bool = false) {
  tab.store(:local, "scene", json.encode(theirs), is_heard: is_heard)
}

pub fn saved(tab: BrowserTab) -> Scene {
  json.decode<Scene>(tab.stored(:local, "scene") else panic("nothing is saved"))
}
