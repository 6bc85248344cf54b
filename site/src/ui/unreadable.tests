// A save that can't be read stays within the keeper's reach.
import test_tabs { BrowserTab, css, open_blank_tab, open_tab }
import ./reading { open_scene }
import ./steps { enter }

with test_tabs

const cut_off = `{"title":"Oban","entries":[{"id`

fn open_with(save: Str) -> BrowserTab {
  tab = open_blank_tab()
  tab.store(:local, "scene", save)
  tab.visit("/")
  tab
}

// Downloads each unreadable save that Scene offers, and returns what those files hold.
fn rescued(tab: BrowserTab) -> List<List<u8>> {
  earlier = tab.downloads().size
  tab.click("Scene")
  expect tab.is_visible("Download as CSV")
  for offer in tab.texts(css("button", showing: "unreadable save")) {
    tab.click(offer)
    tab.click("Scene")
  }

  tab.press("escape")
  files = tab.downloads()
  expect files[earlier..].all(file => file.name.ends_with(".txt"))
  files[earlier..].map(file => file.body)
}

test "a cut-off save can be downloaded, even after a new scene and a reload" {
  tab = open_with(cut_off)
  expect tab.value("The scene's name") == "Port Merrow"
  expect tab.has_text(css(".alert"), "You can download that save from Scene, as a text file.")
  expect rescued(tab) == [cut_off.bytes]
  tab.click("Chart your own")
  enter(tab, "Ann", "Gulls", "1980", "1982")
  expect rescued(tab) == [cut_off.bytes]
  tab.reload()
  expect rescued(tab) == [cut_off.bytes]
}

test "a browser with no such save has no such offer" {
  tab = if each(false, true) { open_scene("Gulls: Ann, 1980, 1982") } else { open_tab("/") }
  expect rescued(tab) == []
}
