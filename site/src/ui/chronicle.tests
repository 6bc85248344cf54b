import test_tabs { css, open_tab }
import ./steps { open_scene }

with test_tabs

test "the example's story has one turning point of each kind" {
  expect open_tab("/").texts(css("#story li")) == [
    "1982 Split The Wet Matches split into Dog Latin (Dez Okafor, Lou Pike) and Glass Harbor (Bea Lind, Mara Quinn).",
    "1987 Merger Night Ferry (Cal Moreno, Ruth Adler) and Dog Latin (Dez Okafor, Lou Pike, Otis Bell) merged into Ferry Dogs.",
    "1991 Breakaway Otis Bell and Ruth Adler broke away from Ferry Dogs to form Brass Tacks.",
    "1995 Reunion The Wet Matches reunited with 3 of the last 4: Bea Lind, Dez Okafor and Mara Quinn.",
    "1997 Revival Night Ferry returned in name, with 2 of the last 4.",
  ]
}

test "a turning point brings its year into view, even on a phone" {
  tab = open_tab("/")
  tab.resize(390, 800)
  tab.click(css("#story .kind-reunion button"))
  expect tab.texts(css(".tick.lit")) == ["1995"]
  expect tab.has_text(css(".headlines"), "The Wet Matches reunited")
  lit = tab.bounding_box(css(".tick.lit"))
  expect 0.0 < lit.x < 390.0 - lit.width and 0.0 < lit.y < 800.0
}

test "a reunion stops being one when a removal leaves only half" {
  tab = open_scene("Gulls: A B C D, 1980, 1981; Gulls: A B C, 1985, 1985")
  expect tab.texts(css("#story .kind")) == ["Reunion"]
  tab.click("Remove C in Gulls from 1985")
  expect tab.texts(css("#story .kind")) == ["Revival"] and tab.texts(css(".tag")) == ["Revival"]
}

test "a breakaway keeps its line and its tag when one of those who left goes back" {
  tab = open_scene(
    "Gulls: Cy Di, 1980, 1995; Gulls: Ann Bo, 1980, 1983; Terns: Ann Bo, 1984, 1988;"
      + "Gulls: Ann, 1992, 1995"
  )

  expect tab.texts(css("#story li"))
    == ["1984 Breakaway Ann and Bo broke away from Gulls to form Terns."]
  expect tab.texts(css(".band-name, .tag")).join(" ").ends_with("Terns Breakaway")
}

test "a split into bands that are still playing is told and tagged, and adds no year" {
  tab = open_scene("Gulls: Ann Bo, 2088, 2090; Auks: Ann, 2090,; Terns: Bo, 2090,")
  expect tab.texts(css("#story li")) == ["2090 Split Gulls split into Auks (Ann) and Terns (Bo)."]
  expect tab.texts(css(".tag")) == ["Split"]
  expect tab.texts(css(".tick")) == ["2088", "2089", "2090"]
}
