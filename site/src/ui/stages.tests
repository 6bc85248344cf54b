import test_tabs { BrowserTab, css, open_tab, wait }
import ./reading { x_of }
import ./steps { chooser, open_csv, open_scene }

with test_tabs

const lore = """
  Gulls: Ann Bo, 1980, 1982; Gulls: Cy, 1980, May 1981; Gulls: Di, Jul 1981, 1982;
  Terns: Ann Ed, 1981, 1981; Auks: Bo, 1985, 1985
  """

fn on_stage(tab: BrowserTab) -> List<Text> {
  captions = tab.texts(css(".stage figcaption"))
  List.filled_by(captions.size, i => {
    "{captions[i]}: {tab.texts(css(".stage:nth-child({i + 1}) .performer")).join(" ")}"
  })
}

test "hovering over a year gives each of its lineups a stage" {
  tab = open_scene(lore)
  tab.hover(css(".tick", text: "1982"))
  expect on_stage(tab) == ["Gulls: Ann Bo Di"]
  tab.hover(css(".tick", text: "1981"))
  expect on_stage(tab) == [
    "Gulls Jan–May: Ann Bo Cy",
    "Gulls Jun: Ann Bo",
    "Gulls Jul–Dec: Ann Bo Di",
    "Terns: Ann Ed",
  ]

  expect tab.texts(css(".marquee h2")) == ["On stage in 1981 4 lineups"]
}

test "the year under the pointer is lit, even when the chart has been scrolled" {
  tab = open_tab("/")
  tab.resize(700, 800)
  tab.scroll_by(css("#chart"), 400.0, 0.0)
  tab.point_at(css("#braid"), x_of(tab, 1992), 100.0)
  expect tab.texts(css(".tick.lit")) == ["1992"]
  expect tab.texts(css("figcaption")) == ["Brass Tacks", "Ferry Dogs", "Static Bloom"]
}

test "a silent year says so" {
  tab = open_scene(lore)
  tab.type("Year", "1984")
  expect on_stage(tab) == [] and tab.is_visible("Nobody was playing in 1984.")
}

test "a figure holds its instrument, and can be chosen from the keyboard" {
  tab = open_tab("/")
  tab.press_in("June Park, Strings, Two Sugars", "enter")
  expect tab.value(chooser) == "June Park"
  expect tab.attribute(css("[aria-pressed=true] .figure"), "data-instrument") == "strings"
}

test "the years play from the first, can be paused, and stop at the last" {
  tab = open_scene(lore)
  tab.click("Play the years")
  expect tab.value("Year") == "1980"
  tab.hover(css(".tick", text: "1984"))
  wait(3s)
  tab.click("Pause")
  wait(3s)
  expect tab.value("Year") == "1982"
  tab.click("Play the years")
  wait(4s)
  expect on_stage(tab) == ["Auks: Bo"] and tab.is_visible("Play the years")
}

test "a figure holds the instrument that it had in its stage's first month" {
  tab = open_tab("/")
  rows = "Ann,Gulls,Bass,Jun 1980,1981\nAnn,Gulls,Guitar,1980,May 1980"
  open_csv(tab, "a.csv", "Player,Band,Instrument,From,To\n{rows}".bytes)
  for (year, instrument) in [("1980", "guitar"), ("1981", "bass")] {
    tab.type("Year", year)
    expect on_stage(tab) == ["Gulls: Ann"]
    expect tab.attribute(css(".figure"), "data-instrument") == instrument
  }
}
