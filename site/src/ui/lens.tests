// How the narrowing gets on with the chosen player, and with changes to the scene.
import test_tabs { BrowserTab, css, open_tab, wait }
import ../shorthand { scene_of }
import ./reading { bundles_in, is_straight, picture, x_of }
import ./steps {
  Retyping, caption, chooser, correct, download, enter, ledger_rows, narrow, open_csv, open_scene,
  save_elsewhere, saved,
}

with test_tabs

test "a career is pulled straight in what's shown, but is listed whole" {
  set_time_limit(120s)
  tab = open_tab("/")
  narrow(tab, player: "Mara Quinn")
  expect tab.count(css(".roster button")) == 15
  tab.type(chooser, "Bea Lind")
  expect is_straight(tab, "Bea Lind", [1981, 1985, 1990, 1992, 1994, 1998])
  expect caption(tab) == "Mara Quinn's bands 2 of 8 bands"
  expect tab.count(css(".chapters li")) == 5 and tab.count(css(".bandmates li")) == 8
  expect tab.texts(css(".bandmates li")).any(it => it.starts_with("Cal Moreno 5 years 5 months"))

  tab.click(css(".bandmates button", text: "Cal Moreno"))
  expect is_straight(tab, "Cal Moreno", [1978, 1985, 1990, 1995, 1998])
  expect caption(tab) == "" and picture(tab).bands().size == 8
  expect tab.value(chooser) == "Cal Moreno" and tab.value("Year") == "1978"

  narrow(tab, player: "Mara Quinn")
  expect tab.value(chooser) == ""
  tab.click("Show all")
  expect tab.value(chooser) == ""
}

test "a chosen player who's still drawn stays chosen, and one whom the years hide is let go" {
  tab = open_tab("/")
  tab.type(chooser, "Ruth Adler")
  narrow(tab, band: "Two Sugars")
  expect is_straight(tab, "Ruth Adler", [1978, 1990, 1998])
  narrow(tab, band: "Two Sugars", first: "1987", last: "1996")
  expect tab.value(chooser) == ""
}

test "Untangle works on what's shown" {
  tab = open_tab("/")
  narrow(tab, band: "Two Sugars")
  before = picture(tab)
  expect tab.texts(css("#crossings")) == ["0 crossings, down from 19"]
  tab.click("Untangle")
  wait(1s)
  expect tab.texts(css("#crossings")) == ["19 crossings"] and picture(tab) != before
  expect bundles_in(tab, 1985) == before.bundles(x_of(tab, 1985))
}

const lore = "Gulls: Ann Bo, 1980, 1984; Terns: Bo, 1985, 1986; Auks: Cy, 1980, 1990"

fn news(tab: BrowserTab) -> Text { tab.texts(css("form [role=status]")).join("") }

test "a family follows additions, Undo, a new name and the end of its band" {
  set_time_limit(120s)
  tab = open_tab("/")
  narrow(tab, band: "Two Sugars")
  enter(tab, "June Park", "Brass Tacks", "1995", "1996")
  expect caption(tab) == "Two Sugars' family 5 of 8 bands" and not news(tab).contains("hidden")
  expect bundles_in(tab, 1995)[0] == "Brass Tacks: Finn Doyle, June Park, Otis Bell, Ruth Adler"
  expect tab.texts(css("#story .kind")) == ["Split", "Merger", "Breakaway", "Revival"]
  tab.click("Undo")
  expect caption(tab) == "Two Sugars' family 4 of 8 bands" and tab.is_disabled("Undo")

  enter(tab, "Zed", "Dog Latin", "1984", "1985")
  expect news(tab)
    == "Added Zed to Dog Latin, but it's hidden while the chart is narrowed. Who else was in it?"
  expect tab.is_visible("1–25 of 41") and download(tab).lines().size == 1 + 41

  renamed = Retyping { band: "Three Sugars", everywhere: ["Two Sugars"] }
  correct(tab, "June Park in Two Sugars from 1985", renamed)
  expect caption(tab) == "Three Sugars' family 4 of 8 bands"
  tab.click("Remove June Park in Three Sugars from 1985")
  expect caption(tab) == "Three Sugars' family 3 of 8 bands"
  tab.click("Remove Ines Roca in Three Sugars from 1985")
  expect caption(tab) == "" and picture(tab).bands().size == 7
  tab.click("Undo")
  expect caption(tab) == "" and picture(tab).bands().size == 8
}

test "an added stint is said to be hidden just when none of it is drawn" {
  tab = open_scene(lore)
  narrow(tab, player: "Bo", first: "1982", last: "1983")
  for (band, from, to, is_hidden) in [
    ("gulls", "1980", "Jan 1982", false), ("Gulls", "1979", "Dec 1981", true),
    ("Gulls", "Jan 1984", "", true), ("Gulls", "Dec 1983", "", false),
    ("Auks", "1982", "1982", true), ("Terns", "1983", "1983", false),
  ] {
    enter(tab, "Zed", band, from, to)
    expect news(tab).starts_with("Added") and news(tab).contains("hidden") == is_hidden
  }
}

test "the narrowing follows a player who's respelled, renamed or joined to another" {
  (name, everywhere, label) = each(
    ("BO", List<Text>(), "BO's bands, from 1981 2 of 3 bands"),
    ("Bob", ["Bo"], "Bob's bands, from 1981 2 of 3 bands"),
    ("cy", ["Bo"], "Cy's bands, from 1981 3 of 3 bands"),
    ("Bob", [], "Bo's bands, from 1981 1 of 3 bands"),
  )

  tab = open_scene(lore)
  narrow(tab, player: "Bo", first: "1981")
  correct(tab, "Bo in Terns from 1985", Retyping { player: name, everywhere })
  expect caption(tab) == label
}

test "undoing a respelling keeps the narrowing, but any other loss of the name shows all" {
  tab = open_scene(lore)
  narrow(tab, band: "Terns", first: "1981")
  correct(tab, "Bo in Terns from 1985", Retyping { band: "TERNS" })
  tab.click("Undo")
  expect caption(tab) == "Terns' family, from 1981 2 of 3 bands"
  is_renamed = each(false, true)
  everywhere: List<Text> = if is_renamed { ["Terns"] } else { [] }
  correct(tab, "Bo in Terns from 1985", Retyping { band: "Skuas", everywhere })
  if is_renamed { tab.click("Undo") }
  expect caption(tab) == ""
}

test "replacing the scene shows all of it, even if it has the same band" {
  tab = open_scene(lore)
  narrow(tab, band: each("Gulls", ""), first: "1981")
  open_csv(tab, "b.csv", "Player,Band,From,To\nAl,Gulls,1970,1990\nEd,Rooks,1970,1971".bytes)
  expect caption(tab) != ""
  tab.click("Replace")
  expect caption(tab) == "" and picture(tab).bands() == ["Gulls", "Rooks"]
}

test "the view follows another tab's changes, and that tab isn't narrowed" {
  tab = open_scene(lore)
  other = open_tab("/")
  narrow(tab, player: "Ann")
  tab.type(chooser, "Bo")
  enter(other, "Ann", "Auks", "1985", "1985")
  expect caption(tab) == "Ann's bands 2 of 3 bands" and caption(other) == ""
  other.click("Remove Bo in Gulls from 1980")
  expect tab.value(chooser) == "" and picture(tab).players() == ["Ann", "Cy"]
  correct(other, "Ann in Gulls from 1980", Retyping { player: "Anna", everywhere: ["Ann"] })
  expect caption(tab) == "" and picture(tab).bands().size == 3
}

test "a rename is followed though another tab has just saved" {
  tab = open_scene(lore)
  narrow(tab, band: "Terns")
  save_elsewhere(tab, scene_of("{lore}; Rooks: Bo, 1990, 1990"))
  correct(tab, "Bo in Terns from 1985", Retyping { band: "Skuas", everywhere: ["Terns"] })
  expect caption(tab) == "Skuas' family 3 of 4 bands"
}

test "narrowing changes nothing that's saved or downloaded, and leaves Undo and Put back alone" {
  tab = open_scene(lore)
  before = saved(tab)
  tab.click("Remove Ann in Gulls from 1980")
  (kept, file, rows) = (saved(tab), download(tab), ledger_rows(tab))
  narrow(tab, player: "Cy", first: "1985", last: "1986")
  expect saved(tab) == kept and download(tab) == file and ledger_rows(tab) == rows
  expect tab.stored_keys(:local) == ["scene"] and tab.stored_keys(:session) == []
  tab.click(each("Put back", "Undo"))
  expect Set.of(saved(tab).stints()) == Set.of(before.stints())
  expect caption(tab) == "Cy's bands, 1985 to 1986 1 of 3 bands"
  tab.reload()
  expect caption(tab) == ""
}
