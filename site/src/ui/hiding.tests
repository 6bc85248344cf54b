// What a narrowed chart draws in place of the bands and the years that it hides.
import test_tabs { BrowserTab, css, open_tab, role, wait }
import ./reading { Shape, cable, hollow, is_straight, looks, number, picture, x_of }
import ./steps { chooser, narrow, open_scene }

with test_tabs

const legend = "A hollow cable is someone in a hidden band. Point at it to see which."

test "in a family, time in hidden bands is hollow, and only time in none is dotted" {
  set_time_limit(120s)
  tab = open_tab("/")
  expect not tab.is_visible(legend)
  narrow(tab, band: "Two Sugars")
  expect tab.is_visible(legend)
  expect cable(tab, "Cal Moreno", 1986, 1997)
    == ["1986 solid", "1987 in Ferry Dogs", "1994 dotted", "1997 solid"]
  expect cable(tab, "Ruth Adler", 1986, 1997)
    == ["1986 solid", "1987 in Ferry Dogs and Brass Tacks", "1997 solid"]
  expect cable(tab, "June Park", 1988, 1990) == ["1988 solid", "1989 dotted", "1990 solid"]
  expect looks(tab, "Bea Lind", x_of(tab, 1980, share: 0.25)) == ["solid"]
  expect looks(tab, "Bea Lind", x_of(tab, 1980, share: 0.75)) == ["Bea Lind in The Wet Matches"]
  expect cable(tab, "Bea Lind", 1981, 1996)
    == ["1981 in The Wet Matches", "1983 solid", "1990 ended"]
  expect cable(tab, "Pia Novak", 1994, 1997)
    == ["1994 solid", "1995 solid + in The Wet Matches", "1997 ended"]
  expect tab.attribute(css(".forking[data-name='Pia Novak']"), "data-tip")
    == "Pia Novak in The Wet Matches"
}

test "a cable that starts in a shown and a hidden band forks, and is never dotted" {
  set_time_limit(120s)
  tab = open_tab("/")
  narrow(tab, player: "Mara Quinn")
  expect cable(tab, "Ines Roca", 1978, 1991)
    == ["1983 solid", "1985 solid + in Two Sugars", "1989 solid", "1990 ended"]
  expect cable(tab, "Pia Novak", 1990, 2000) == ["1995 solid + in Static Bloom", "1997 solid"]
  expect tab.count(css(".forking[data-name='Pia Novak']")) == 2
  expect tab.count(css(".dotted[data-name='Pia Novak']")) == 0
}

test "a real pointer on the middle of a hollow cable is told its bands" {
  tab = open_tab("/")
  narrow(tab, band: "Two Sugars")
  tab.hover(css("{hollow}[data-name='Cal Moreno']"))
  wait(1s)
  expect tab.texts(role(:tooltip)) == ["Cal Moreno in Ferry Dogs"]
}

test "a finger on a hollow cable is told its bands" {
  tab = open_scene(
    "Gulls: Ann Bo, 1980, 1980; Auks: Bo, 1981, 1982; Gulls: Bo, 1983, 1983",
    has_touch: true,
  )
  narrow(tab, player: "Ann")
  tab.tap(css(hollow))
  expect tab.has_text(css(".toast"), "Bo in Auks")
}

fn reaching(shapes: [Shape], x: F64) -> List<Text> {
  shapes.filter(it => it.points.any(point => (point.0 - x).abs() < 0.1)).map(it => it.name).sorted()
}

test "the bands and stays that the years cut run off that edge" {
  tab = open_tab("/")
  narrow(tab, first: "1995", last: "1997")
  (seen, width) = (picture(tab), number(tab, "#braid", "width"))
  expect reaching(seen.sleeves, 0.0) == ["Brass Tacks", "Static Bloom"]
  expect reaching(seen.sleeves, width) == ["Night Ferry", "The Wet Matches"]
  expect reaching(seen.strands, 0.0).size == 6 and reaching(seen.strands, width).size == 7
  expect tab.count(css(".fade")) == 2
  expect cable(tab, "Pia Novak", 1995, 1997) == ["1995 solid + solid", "1997 solid"]
  expect tab.attribute(css(".forking"), "data-name") == "Pia Novak"
}

test "someone who's in two bands from edge to edge still forks" {
  tab = open_scene("Gulls: Ann Bo, 1980, 1984; Terns: Ann Cy, 1980, 1984")
  narrow(tab, first: "1982", last: "1982")
  [one, other, fork] = picture(tab).strands.filter(it => it.name == "Ann") else panic("three")
  expect reaching([one, other], 0.0).size == 2
  expect [one, other].all(stay => fork.points.any(it => stay.points.has(it)))
}

// Whether choosing the player gives a level line through each band, from one year to another.
fn is_straight_along(tab: BrowserTab, player: Str, route: [(Text, Int, Int)]) -> Bool {
  tab.type(chooser, player)
  wait(1s)
  seen = picture(tab)
  heights = route.flat_map(((band, first, last)) => {
    List.filled_by(last - first + 1, i => seen.height_in(band, player, x_of(tab, first + i)))
  })

  heights[0] is not none and heights.all(it => it == heights[0])
}

test "a career that comes in from the edge is straight along its shown band, not its hollow one" {
  tab = open_tab("/")
  narrow(tab, player: "Sam Achebe", first: "1986")
  expect is_straight_along(tab, "Ines Roca", [("Glass Harbor", 1986, 1989)])
  expect cable(tab, "Ines Roca", 1986, 1989) == ["1986 solid + in Two Sugars", "1989 solid"]
}

test "on leaving a shown band for a hidden one, a straight career goes on in its other shown band" {
  tab = open_scene("Auks: Ann Bo, 1980, 1984; Gulls: Ann Bo, 1982, 1990; Terns: Ann, 1985, 1990")
  narrow(tab, player: "Bo")
  if each(false, true) { tab.click("Long gaps") }
  expect is_straight_along(tab, "Ann", [("Auks", 1980, 1984), ("Gulls", 1985, 1990)])
  expect cable(tab, "Ann", 1984, 1990) == ["1984 solid + solid", "1985 solid + in Terns"]
}

test "a career that the first year cuts begins along the stay that began first" {
  tab = open_scene("Terns: Ann, 1980, 1987; Auks: Ann, 1983, 1990")
  narrow(tab, first: each("1985", ""))
  if each(false, true) { tab.click("Long gaps") }
  expect is_straight_along(tab, "Ann", [("Terns", 1985, 1987), ("Auks", 1988, 1990)])
}

test "of two stays that began together, it begins along the first band by name" {
  tab = open_scene("Terns: Ann, 1980, 1990; Auks: Ann, 1980, 1987")
  narrow(tab, first: "1985")
  if each(false, true) { tab.click("Long gaps") }
  expect is_straight_along(tab, "Ann", [("Auks", 1985, 1987), ("Terns", 1988, 1990)])
}

test "a career that the first year cuts is one straight line, even across its long gap" {
  tab = open_scene(
    "Terns: Ann, 1980, 1987; Auks: Ann, 1983, 1990; Gulls: Bo, 1980, 1986; Gulls: Ann Bo, 1995, 1996"
  )

  narrow(tab, first: "1985")
  tab.click("Long gaps")
  route: List<(Text, Int, Int)> = [
    ("Terns", 1985, 1987), ("Auks", 1988, 1990), ("Gulls", 1995, 1996),
  ]
  expect is_straight_along(tab, "Ann", route) and is_straight(tab, "Ann", [1990, 1991, 1994, 1995])
  expect cable(tab, "Ann", 1990, 1996) == ["1990 solid", "1991 dotted", "1995 solid"]
  expect cable(tab, "Bo", 1985, 1996) == ["1985 solid", "1987 ended", "1995 solid"]
}
