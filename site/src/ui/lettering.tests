// Measures the chart's names as Chromium prints them.
import test_tabs { BoundingBox, css }
import ./reading { picture, x_of }
import ./steps { open_scene }

with test_tabs

// This outlasts the window, so no year is wider than it has to be.
const gulls = "Gulls: Ann_Lee Bo_Hart, 1980, 2020"

test "someone who stayed a year is named, and is in the bundle for that year only" {
  tab = open_scene("{gulls}; Gulls: Cy_Moss, 1988, 1988")
  tab.resize(each(1440, 390), 800)
  names = tab.texts(css(".player-name")).filter(it => it.starts_with("C"))
  expect names == ["Cy"]
  cable = tab.bounding_box(css(".strand[data-name='Cy Moss']"))
  expect lies_on(tab.bounding_box(css(".player-name", text: "Cy")), cable)

  seen = picture(tab)
  for year in 1980..=2020 {
    guest = if year == 1988 { ", Cy Moss" } else { "" }
    expect seen.bundles(x_of(tab, year)) == ["Gulls: Ann Lee, Bo Hart{guest}"]
  }
}

// A name is dark, so any part of it that's off its cable can't be read.
test "a name of wide letters stays on its cable" {
  (player, until) = each(
    ("Emma_Womm", "1989"),
    ("Wilhelmina_M_W_Moss", "Jan 1988"),
    ("Жанна_Щукина", "1988"),
    ("坂本龍一郎太", "1989"),
  )

  tab = open_scene("Gulls: Ann, 1980, 2020; Gulls: {player}, 1988, {until}")
  name = tab.texts(css(".player-name")).first_where(it => it != "Ann") else "no name"
  cable = tab.bounding_box(css(".strand:not([data-name=Ann])"))
  expect lies_on(tab.bounding_box(css(".player-name", text: name)), cable)
}

test "no name or tag covers another, where a band keeps changing" {
  lore = each(
    "Auks: Ed, 1985, 1985; Auks: Ed, 1988, 1995; Auks: Flo Gus Hal Ida, 1989, 1995",
    "The Incredible Auk Orchestra: Zed, 1988, 1989; The Incredible Auk Orchestra: Al Ed, 1989, 1989",
  )

  tab = open_scene("{gulls}; {lore}")
  tab.set_reduced_motion(true)
  if each(false, true) { tab.click("Untangle") }
  boxes = tab.bounding_boxes(css(".player-name, .band-name, .tag"))
  for i, box in boxes {
    expect boxes[..i].filter(other => do_overlap(box, other)) == []
  }
}

fn lies_on(name: BoundingBox, cable: BoundingBox) -> Bool {
  cable.x <= name.x
    and name.x + name.width <= cable.x + cable.width
    and cable.y < name.y + name.height / 2.0 < cable.y + cable.height
}

fn do_overlap(one: BoundingBox, other: BoundingBox) -> Bool {
  max(one.x, other.x) < min(one.x + one.width, other.x + other.width)
    and max(one.y, other.y) < min(one.y + one.height, other.y + other.height)
}
