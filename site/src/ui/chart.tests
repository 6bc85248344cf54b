import test_tabs { css, open_tab }
import ./reading { bundles_in, picture, x_of }
import ./steps { ledger_rows, open_scene }

with test_tabs

test "each sleeve holds the cables of exactly those who were entered for that date" {
  tab = open_scene(
    "Gulls: Ann Bo, 1980, 1983; Gulls: Cy, 1980, Jun 1981; Gulls: Di, Jul 1981, 1983;"
      + "Terns: Cy Ed, 1983, 1984"
  )

  seen = picture(tab)
  expect tab.texts(css(".tick")) == ["1980", "1981", "1982", "1983", "1984"]
  expect seen.bundles(x_of(tab, 1981, share: 0.25)) == ["Gulls: Ann, Bo, Cy"]
  expect seen.bundles(x_of(tab, 1981, share: 0.75)) == ["Gulls: Ann, Bo, Di"]
  expect seen.bundles(x_of(tab, 1983)) == ["Gulls: Ann, Bo, Di", "Terns: Cy, Ed"]
  expect seen.bundles(x_of(tab, 1984)) == ["Terns: Cy, Ed"]

  // Cy's cable goes on between bands, outside every sleeve.
  expect seen.heights("Cy", x_of(tab, 1982)).size == 1
  expect seen.bundles(x_of(tab, 1982)) == ["Gulls: Ann, Bo, Di"]
}

test "someone in two bands forks, and each branch meets the cable at both ends" {
  tab = open_scene("Gulls: Ann Bo, 1980, 1984; Terns: Ann Cy, 1982, 1982")
  seen = picture(tab)
  expect [1981, 1982, 1983].map(year => seen.heights("Ann", x_of(tab, year)).size) == [1, 2, 1]
  expect tab.attribute(css(".strand.forking"), "data-name") == "Ann"

  [fork, join, trunk, branch] = seen.strands.filter(it => it.name == "Ann") else panic("four")
  for swing in [fork, join] {
    expect swing.points.any(it => trunk.points.has(it))
    expect swing.points.any(it => branch.points.has(it))
  }
}

test "a first visit shows the example" {
  tab = open_tab("/")
  expect tab.texts(css(".tag")).sorted() == ["Breakaway", "Merger", "Reunion", "Revival", "Split"]
  expect bundles_in(tab, 1988) == [
    "Ferry Dogs: Cal Moreno, Dez Okafor, Lou Pike, Otis Bell, Ruth Adler",
    "Glass Harbor: Bea Lind, Ines Roca, Mara Quinn, Sam Achebe",
    "Two Sugars: Ines Roca, June Park",
  ]
}

test "a cable carries as much of its player's name as fits" {
  tab = open_tab("/")
  names = tab.texts(css(".player-name"))
  expect names.count(it => it == "Mara Quinn") == 3 and names.count(it => it == "Hank Osei") == 1
  expect tab.texts(css(".band-name")).count(it => it == "The Wet Matches") == 2
}

test "names are repeated along a band that outlasts the window" {
  tab = open_scene("Gulls: Ann, 1950, 1999")
  expect tab.texts(css(".labels text")).join(" ") == "Ann Ann Ann Ann Gulls Gulls Gulls Gulls"
}

test "a return is tagged where it happens, and as a reunion only if it is one" {
  tab = open_scene("Gulls: A B C, 1980, 1981; Gulls: A B X Y, 1983, 1983; Gulls: A B C, 1985, 1985")
  expect tab.texts(css(".tag")) == ["Reunion", "Revival"]
  place = tab.attribute(css(".tag.kind-reunion"), "transform") else ""
  x = place.replace("translate(", "").cut(' ').0.to_float() else panic("that's no number")
  expect x_of(tab, 1983, share: 0.0) < x < x_of(tab, 1983)
}

test "a band's long name is cut short on the chart, but not on its stage or in the ledger" {
  band = "The Incredible Auk Orchestra of Port Merrow"
  tab = open_scene("{band}: Ann, 1980, 1981")
  expect Set.of(tab.texts(css(".band-name"))).keys() == ["The Incredible Auk Orchestra …"]
  expect tab.texts(css("figcaption")) == [band] and ledger_rows(tab) == ["Ann {band} Guitar"]
}
