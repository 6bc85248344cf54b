// Another tab has saved a scene, and this one acts before it has been told.
import json
import test_tabs { BrowserTab, css, open_tab }
import ../scene { Scene }
import ../shorthand { scene_of }
import ./reading { open_scene }

with test_tabs

fn save_elsewhere(tab: BrowserTab, theirs: Scene) {
  tab.store(:local, "scene", json.encode(theirs), is_heard: false)
}

fn saved(tab: BrowserTab) -> Scene {
  json.decode<Scene>(tab.stored(:local, "scene") else panic("nothing is saved"))
}

test "removing a stint that has gone removes no other, and doesn't say that it did" {
  tab = open_scene("Gulls: Ann Bo, 1980, 1982")
  theirs = scene_of("Terns: Cy Di, 1980, 1982")
  save_elsewhere(tab, theirs)
  tab.click("Remove Ann in Gulls from 1980")
  expect saved(tab) == theirs
  expect not tab.is_visible("Put back")
  tab.click("Remove Cy in Terns from 1980")
  expect tab.is_visible("Put back")
}

test "a keeper's scene isn't taken for the example, and replaced without a question" {
  tab = open_tab("/")
  theirs = scene_of("Terns: Cy Di, 1980, 1982")
  save_elsewhere(tab, theirs)
  tab.click("Chart your own")
  expect saved(tab) == theirs
  expect tab.has_text(css("dialog"), "Its 2 stints will go")
}
