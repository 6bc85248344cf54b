import test_tabs
import ./reading { open_scene }

with test_tabs

test "the scene's name is kept though the page is left while it's being typed" {
  tab = open_scene("Gulls: Ann, 1980, 1982")
  tab.type("The scene's name", "Oban")
  tab.reload()
  expect tab.value("The scene's name") == "Oban"
}
