// A save that can't be read stays within the keeper's reach.
import json
import test_tabs { BrowserTab, css, open_tab, wait }
import ../shorthand { scene_of }
import ./steps { enter, open_page, open_scene }

with test_tabs

const cut_off = `{"title":"Oban","entries":[{"id`

// Downloads each unreadable save that Scene offers, and returns what those files hold.
fn rescued(tab: BrowserTab) -> List<List<u8>> {
  earlier = tab.downloads().size
  tab.click("Scene")
  expect tab.is_visible("Download as CSV")
  for offer in tab.texts(css("button", showing: "unreadable save")) {
    tab.click(offer)
    wait(1s)  // Chromium drops any downloads past the tenth in one burst.
    tab.click("Scene")
  }

  tab.press("escape")
  files = tab.downloads()
  expect files[earlier..].all(file => file.name.ends_with(".txt"))
  files[earlier..].map(file => file.body)
}

test "a cut-off save can be downloaded, even after a new scene and a reload" {
  tab = open_page(save: cut_off)
  expect tab.value("The scene's name") == "Port Merrow"
  expect tab.has_text(css(".alert"), "You can download that save from Scene, as a text file.")
  expect rescued(tab) == [cut_off.bytes]
  tab.click("Chart your own")
  enter(tab, "Ann", "Gulls", "1980", "1982")
  expect rescued(tab) == [cut_off.bytes]
  tab.reload()
  expect rescued(tab) == [cut_off.bytes]
}

test "a browser with no such save has no such offer" {
  tab = if each(false, true) { open_scene("Gulls: Ann, 1980, 1982") } else { open_tab("/") }
  expect rescued(tab) == []
}

test "a save comes back byte for byte, whatever is wrong with it" {
  set_time_limit(120s)
  sound = json.encode(scene_of("Gulls: Zoë, 1980, 1982"))
  save = each(
    "",
    "\u{feff} Zoë’s 🎸\r\n\t\u{0}lore\n ",
    sound.replace("1982", "1979"),
    sound.replace("guitar", "tuba"),
  )

  tab = open_page(save: save)
  expect rescued(tab) == [save.bytes]
  tab.click("Chart your own")
  expect rescued(tab) == [save.bytes]
}

type Sequel = add | retitle | example | undo | no_room | other_tab

test "nothing that's done next takes the save out of reach" {
  set_time_limit(120s)
  tab = open_page(save: cut_off)
  match each(Sequel.all) {
    :add => enter(tab, "Ann", "Gulls", "1980", "1982")
    :retitle => tab.type("The scene's name", "Oban")
    :example => for step in ["Scene", "Show the example"] { tab.click(step) }
    :undo => for step in ["Chart your own", "Undo"] { tab.click(step) }
    :no_room => {
      tab.set_storage_full(true)
      tab.click("Chart your own")
    }
    :other_tab => open_tab("/").click("Chart your own")
  }

  expect rescued(tab) == [cut_off.bytes]
  tab.reload()
  expect rescued(tab) == [cut_off.bytes]
}

test "a later unreadable save hides no earlier one, and each is offered once, oldest first" {
  set_time_limit(120s)
  tab = open_tab("/")
  saves = List.filled_by(11, i => "{cut_off}{i}")
  for save in saves {
    tab.store(:local, "scene", save)
    tab.reload()
    tab.click("Chart your own")
  }

  latest = each(cut_off, saves[0])
  tab.store(:local, "scene", latest)
  expect rescued(tab) == Set.of(saves + [latest]).keys().map(save => save.bytes.list())
}

test "a damaged save is owned up to" {
  tab = open_tab("/")
  tab.store(:local, "scene", "\{\"entries\": 7")
  tab.reload()
  expect tab.has_text(css(".alert"), "couldn't be read")
}
