import test_tabs { open_tab }
import ./steps { open_scene }

with test_tabs

const field = "The scene's name"

test "the scene's name is kept though the page is left while it's being typed" {
  tab = open_scene("Gulls: Ann, 1980, 1982")
  tab.type(field, "Oban")
  tab.reload()
  expect tab.value(field) == "Oban"
}

table Key   | sent: Str   | typed: Str {
  letter    | "o"         | "o"
  space     | "space"     | " "
  backspace | "backspace" | ""
}

fn every_three_keys() -> List<Key> {
  Key.all.flat_map(one => Key.all.flat_map(two => Key.all.flat_map(three => [one, two, three])))
}

test "every key is saved as it's shown, and one Undo takes back each visit to the field" {
  set_time_limit(120s)
  tab = open_scene("Gulls: Ann, 1980, 1982")
  other = open_tab("/")
  tab.type(field, "First")
  tab.focus("Add stints")
  tab.type(field, "X")
  var name = "X"
  for key in every_three_keys() {
    tab.press(key.sent)
    name = if key == :backspace {
      name.first_bytes(max(0, name.size - 1))
    } else {
      name + key.typed
    }

    expect tab.value(field) == name and other.value(field) == name
  }

  tab.focus("Add stints")
  expect other.value(field) == name.words().list().join(" ")
  for earlier in ["First", "Testville"] {
    tab.click("Undo")
    expect tab.value(field) == earlier
  }

  expect tab.is_disabled("Undo")
}
