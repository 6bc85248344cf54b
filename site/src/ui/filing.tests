import test_tabs { css, open_tab }
import ./reading { bundles_in, is_straight, picture, x_of }
import ./steps { chooser, open_csv, open_scene, press_at }

with test_tabs

test "the example makes way without a question, and can be brought back" {
  tab = open_tab("/")
  tab.click("Chart your own")
  expect tab.is_visible("The stage is empty") and tab.is_focused(css("#new-player"))
  tab.click("Scene")
  tab.click("Show the example")
  expect tab.texts(css("#census")) == ["15 players · 8 bands · 1978–2000"]
  expect not tab.is_visible(css("#new-player"))
}

test "a keeper's own scene is replaced only after a yes, and Undo still brings it back" {
  tab = open_scene("Gulls: Ann, 1980, 1982")
  for answer in ["Cancel", "Replace"] {
    tab.click("Scene")
    tab.click("Start a new scene")
    tab.click(answer)
    expect tab.is_visible("The stage is empty") == (answer == "Replace")
  }

  tab.click("Undo")
  expect bundles_in(tab, 1981) == ["Gulls: Ann"]
}

test "a friend who opens the download sees the same chart" {
  tab = open_scene("Gulls: Ann Bo, 1980, Jun 1982; Terns: Ann, 1981, 1984")
  tab.click("Scene")
  tab.click("Download as CSV")
  file = tab.downloads()[0]
  friend = open_tab("/", browser: "friend")
  open_csv(friend, file.name, file.body)
  expect friend.value("The scene's name") == "Testville"
  expect picture(friend) == picture(tab)
}

test "a bad file changes nothing, and says what's wrong" {
  tab = open_scene("Gulls: Ann, 1980, 1982")
  open_csv(tab, "a.csv", "Player,Band,From,To\nBo,,1980,".bytes)
  expect tab.is_visible("a.csv wasn't opened: see line 2. Say which band it was.")
  open_csv(tab, "b.csv", [0xff, 0xfe, 0x80])
  expect tab.is_visible("b.csv wasn't opened: it isn't CSV in UTF-8.")
  expect tab.is_disabled("Undo")
}

// This is the small town in README.md.
const st_ives = """
  Player,Band,From,To
  Ann,Gulls,1980,1984
  Bo,Gulls,1980,1984
  Cy,Gulls,1980,1984
  Ann,Auks,1985,1988
  Bo,Terns,1985,1988
  Cy,Terns,1985,1988
  Ann,Gulls,1995,1996
  Bo,Gulls,1995,1996
  """

test "the small town is charted as README.md says" {
  tab = open_tab("/")
  open_csv(tab, "St. Ives.csv", st_ives.bytes)
  tab.hover(css(".tick", text: "1986"))
  expect tab.texts(css("figcaption")) == ["Auks", "Terns"]
  x = x_of(tab, 1986)
  press_at(tab, css("#braid"), x, picture(tab).heights("Ann", x)[0])
  expect is_straight(tab, "Ann", [1980, 1986, 1990, 1996])
  expect tab.texts(css(".bandmates li")) == ["Bo 7 years in Gulls", "Cy 5 years in Gulls"]
  tab.press("escape")
  expect tab.value(chooser) == ""
}

test "a file gives its name to the scene, which gives it to the download" {
  tab = open_tab("/")
  open_csv(tab, "St. Ives.csv", st_ives.bytes)
  expect tab.value("The scene's name") == "St. Ives"
  expect tab.texts(css("#census")) == ["3 players · 3 bands · 1980–1996"]
  expect tab.texts(css("#story li")) == [
    "1984 Split Gulls split into Auks (Ann) and Terns (Bo, Cy).",
    "1995 Reunion Gulls reunited with 2 of the last 3: Ann and Bo.",
  ]

  _ = steps.download(tab)
  tab.type("The scene's name", "")
  _ = steps.download(tab)
  expect tab.downloads().map(file => file.name) == ["St. Ives.csv", "Scene.csv"]
}
