import test_tabs { BrowserTab, css, open_tab, role }
import ./reading { picture, x_of }
import ./steps { caption, narrow, open_scene }

with test_tabs

fn turns(tab: BrowserTab) -> List<Text> { tab.texts(css("#story li")) }

fn lineups_in(tab: BrowserTab, year: Str) -> List<Text> {
  tab.type("Year", year)
  tab.texts(css(".marquee .count, figcaption"))
}

test "a band's family has its bands, players, story and stages, until all is shown again" {
  tab = open_tab("/")
  (before, story) = (picture(tab), turns(tab))
  narrow(tab, band: "Two Sugars")
  expect caption(tab) == "Two Sugars' family 4 of 8 bands"
  seen = picture(tab)
  expect seen.bands() == ["Glass Harbor", "Night Ferry", "Static Bloom", "Two Sugars"]
  expect before.players().filter(it => not seen.players().has(it))
    == ["Dez Okafor", "Lou Pike", "Otis Bell"]
  expect seen.players().size == 12
  expect turns(tab) == [story[0], story[1], story[4]] and tab.texts(css(".tag")) == ["Revival"]
  expect lineups_in(tab, "1985") == ["3 of 4 lineups", "Glass Harbor", "Night Ferry", "Two Sugars"]

  tab.click("Show all")
  expect picture(tab) == before and turns(tab) == story and caption(tab) == ""
  expect tab.is_focused("Narrow")
}

test "a player's bands keep all their members, and a story that names hidden bands" {
  tab = open_tab("/")
  story = turns(tab)
  narrow(tab, player: "Mara Quinn")
  expect caption(tab) == "Mara Quinn's bands 2 of 8 bands"
  seen = picture(tab)
  expect seen.bands() == ["Glass Harbor", "The Wet Matches"] and seen.players().size == 8
  expect seen.bundles(x_of(tab, 1986))
    == ["Glass Harbor: Bea Lind, Ines Roca, Mara Quinn, Sam Achebe"]
  expect turns(tab) == [story[0], story[3]] and story[0].contains("Dog Latin")
  expect tab.texts(css(".tag")) == ["Split", "Reunion"]
  expect lineups_in(tab, "1985") == ["1 of 4 lineups", "Glass Harbor"]
  expect lineups_in(tab, "1991") == ["0 of 3 lineups"]
  expect tab.is_visible("Only hidden bands were playing in 1991.")
}

test "a few years keep their returns, though neither last lineup is in view" {
  tab = open_tab("/")
  narrow(tab, first: "1995", last: "1997")
  expect caption(tab) == "The whole town, 1995 to 1997 4 of 8 bands"
  expect picture(tab).players().size == 10
  expect Set.of(tab.texts(css(".player-name"))) == Set.of(picture(tab).players())
  expect turns(tab) == [
    "1995 Reunion The Wet Matches reunited with 3 of the last 4: Bea Lind, Dez Okafor and Mara Quinn.",
    "1997 Revival Night Ferry returned in name, with 2 of the last 4.",
  ]

  expect lineups_in(tab, "1995") == ["3 lineups", "Brass Tacks", "Static Bloom", "The Wet Matches"]
  expect tab.texts(css(".tick")) == ["1995", "1996", "1997"]
  expect [tab.attribute("Year", "min"), tab.attribute("Year", "max")] == ["1995", "1997"]
  expect tab.texts(css("#census")) == ["15 players · 8 bands · 1978–2000"]
}

test "years hide those of a family that had no lineup in them" {
  tab = open_tab("/")
  narrow(tab, band: "Two Sugars", first: "1990", last: "1994")
  expect caption(tab) == "Two Sugars' family, 1990 to 1994 1 of 8 bands"
  expect picture(tab).bands() == ["Static Bloom"] and turns(tab) == []
  expect tab.is_visible("No splits, mergers or reunions in what's shown.")

  narrow(tab, band: "Two Sugars", first: "1997")
  expect picture(tab).bands() == ["Night Ferry"] and tab.texts(css(".tag")) == ["Revival"]
  expect tab.texts(css("#story .kind")) == ["Revival"]
  expect tab.texts(css(".tick")) == ["1997", "1998", "1999", "2000"]
}

test "the page says when nothing is left" {
  tab = open_tab("/")
  narrow(tab, player: "Hank Osei", first: "1987", last: "1996")
  expect caption(tab) == "Hank Osei's bands, 1987 to 1996 0 of 8 bands"
  expect tab.is_visible("Nothing is left to show") and tab.count(css("#braid, .stage")) == 0
  tab.click("Untangle")
  tab.click("Show all")
  expect picture(tab).bands().size == 8 and not tab.is_visible("Nothing is left to show")
}

test "bad years are refused at their field, and the view stays" {
  (first, last, field, reason) = each(
    ("1996", "1987", "Last year", "The last year can't be before the first."),
    ("198x", "", "First year", "Write the first year as 1984, from 1800 to 2099"),
    ("", "1799", "Last year", "Write the last year as 1986, from 1800 to 2099"),
  )

  tab = open_tab("/")
  narrow(tab, band: "Two Sugars")
  before = picture(tab)
  narrow(tab, player: "Mara Quinn", first: first, last: last)
  expect tab.has_text(role(:alert), reason) and tab.is_focused(field)
  expect picture(tab) == before and caption(tab) == "Two Sugars' family 4 of 8 bands"
}

test "the form starts from what's chosen, takes a band or a player, and works by keyboard" {
  tab = open_tab("/")
  narrow(tab, band: "Two Sugars", first: "1990")
  tab.press_in("Narrow", "enter")
  expect tab.is_focused("A band's family")
  expect tab.value("A band's family") == "Two Sugars" and tab.value("First year") == "1990"
  tab.type("Or a player's bands", "Pia Novak")
  expect tab.value("A band's family") == ""
  tab.press_in("First year", "enter")
  expect caption(tab) == "Pia Novak's bands, from 1990 2 of 8 bands" and tab.is_focused("Narrow")
  tab.press_in("Show all", "enter")
  expect caption(tab) == ""
}

test "players keep their colors" {
  tab = open_tab("/")
  cable = css(".strand[data-name='Yuki Sato']")
  color = tab.attribute(cable, "style")
  narrow(tab, player: "Yuki Sato")
  expect color is not none and tab.attribute(cable, "style") == color
}

test "a long name doesn't widen a phone's page, in the form or above the chart" {
  name = "W".repeat(80)
  tab = open_scene("{name}: {name}, 1980, 1981")
  tab.resize(390, 844)
  narrow(tab, band: name, first: "1981")
  expect caption(tab).starts_with(name) and not tab.overflows_horizontally(css("html"))
  tab.click("Narrow")
  field = tab.bounding_box("A band's family")
  expect 0.0 <= field.x and field.x + field.width <= 390.0
}

test "a real click on a band's name shows its family, and keeps the years" {
  tab = open_tab("/")
  tab.resize(1440, 900)
  if each(false, true) { tab.click("Fit") }
  tab.click(css(".band-name", text: "Two Sugars"))
  expect caption(tab) == "Two Sugars' family 4 of 8 bands"
  narrow(tab, first: "1997")
  tab.click(css(".band-name:nth-child(1 of .band-name)"))
  expect caption(tab) == "The Wet Matches' family, from 1997 2 of 8 bands"
}
