// The switch that leaves out the long gaps.
import test_tabs { BrowserTab, css, open_tab, wait }
import ./reading { cable, climb, is_straight, picture, x_of }
import ./steps { caption, chooser, download, enter, narrow, open_csv, open_scene, press_at, saved }

with test_tabs

const switch = "Long gaps"
const notice = "Gaps of over two years are left out."

// Bo is out for seven years, and Cy for one.
const gulls = """
  Gulls: Ann, 1980, 1995; Gulls: Bo Cy, 1980, 1982; Gulls: Bo, 1990, 1995; Gulls: Cy, 1984, 1995
  """

fn switched_off(take tab: BrowserTab) -> BrowserTab {
  tab.click(switch)
  tab
}

test "the example is broken at its two long gaps, and is as it was once the switch is back on" {
  set_time_limit(120s)
  tab = open_tab("/")
  (before, tags) = (picture(tab), tab.texts(css(".tag")))
  (story, crossings) = (tab.texts(css("#story li")), tab.texts(css("#crossings")))
  expect tab.is_checked(switch) and not tab.is_visible(notice)
  tab.click(switch)
  expect tab.is_visible(notice)
  expect cable(tab, "Mara Quinn", 1989, 1995) == ["1989 solid", "1990 ended", "1995 solid"]
  expect cable(tab, "Cal Moreno", 1993, 1997) == ["1993 solid", "1994 ended", "1997 solid"]
  expect cable(tab, "Bea Lind", 1990, 1995)
    == ["1990 dotted", "1991 solid", "1994 dotted", "1995 solid"]
  expect cable(tab, "Dez Okafor", 1993, 1995) == ["1993 solid", "1994 dotted", "1995 solid"]
  expect cable(tab, "June Park", 1988, 1990) == ["1988 solid", "1989 dotted", "1990 solid"]
  expect story.any(entry => entry.contains("with 3 of the last 4"))
  expect tab.texts(css("#story li")) == story and tab.texts(css(".tag")) == tags

  tab.click(switch)
  expect picture(tab) == before and tab.texts(css("#crossings")) == crossings
  expect not tab.is_visible(notice)
}

test "those who were out for 24 months are dotted, and those out for 25 have nothing drawn" {
  tab = switched_off(
    open_scene(
      "Gulls: Ann Bo, 1980, 1984; Gulls: Cy Di, 1980, Jun 1984; Terns: Ann, 1987, 1990;"
        + "Terns: Bo, Feb 1987, 1990; Terns: Cy, Jul 1986, 1990; Terns: Di, Aug 1986, 1990"
    )
  )

  seen = picture(tab)
  for player in ["Ann", "Cy"] { expect cable(tab, player, 1985, 1985) == ["1985 dotted"] }
  for player in ["Bo", "Di"] {
    expect seen.heights(player, x_of(tab, 1985)) == []
    expect seen.strands.count(it => it.name == player) == 2
    expect tab.count(css(".solid[data-name={player}]")) == 2
  }
}

test "a return to the same band is a second piece, of the same color and named again" {
  tab = switched_off(open_scene(gulls))
  seen = picture(tab)
  expect cable(tab, "Bo", 1980, 1995) == ["1980 solid", "1983 ended", "1990 solid"]
  expect seen.strands.count(it => it.name == "Bo") == 2
  tints = [1, 2].map(i => tab.attribute(css(".strand:nth-child({i} of [data-name=Bo])"), "style"))
  expect tints[0] is not none and tints[0] == tints[1]
  expect tab.texts(css(".player-name")).count(name => name == "Bo") == 2
  expect cable(tab, "Cy", 1982, 1984) == ["1982 solid", "1983 dotted", "1984 solid"]
  expect seen.players().filter(it => seen.heights(it, x_of(tab, 1986)) != []) == ["Ann", "Cy"]
}

test "a click on a later piece makes that cable unbroken and straight, until its player is let go" {
  set_time_limit(120s)
  tab = switched_off(open_tab("/"))
  (broken, x) = (picture(tab), x_of(tab, 1998))
  press_at(tab, css("#braid"), x, broken.heights("Mara Quinn", x)[0])
  expect is_straight(tab, "Mara Quinn", [1978, 1985, 1990, 1992, 1994, 2000])
  expect cable(tab, "Mara Quinn", 1989, 1995) == ["1989 solid", "1990 dotted", "1995 solid"]
  expect cable(tab, "Cal Moreno", 1994, 1996) == [] and tab.value(chooser) == "Mara Quinn"

  tab.type(chooser, "Cal Moreno")
  expect is_straight(tab, "Cal Moreno", [1978, 1990, 1994, 1996, 2000])
  expect cable(tab, "Cal Moreno", 1993, 1997) == ["1993 solid", "1994 dotted", "1997 solid"]
  expect cable(tab, "Mara Quinn", 1990, 1994) == []
  tab.click("Let go")
  wait(1s)
  expect picture(tab) == broken
}

test "a player who was chosen before the switch stays chosen and unbroken, narrowed or not" {
  tab = open_scene("{gulls}; Gulls: Di, 1980, 1980; Gulls: Di, 1995, 1995")
  if each(false, true) { narrow(tab, first: "1980", last: "1995") }
  tab.type(chooser, "Bo")
  tab.click(switch)
  expect is_straight(tab, "Bo", [1980, 1986, 1995]) and cable(tab, "Di", 1986, 1986) == []
  tab.press("escape")
  expect cable(tab, "Bo", 1986, 1986) == []
}

test "a stint that's added in a long gap mends the cable, until it's undone" {
  set_time_limit(120s)
  tab = switched_off(open_tab("/"))
  enter(tab, "Mara Quinn", "Brass Tacks", "1992", "1992")
  expect cable(tab, "Mara Quinn", 1989, 1995)
    == ["1989 solid", "1990 dotted", "1992 solid", "1993 dotted", "1995 solid"]
  tab.click("Undo")
  expect cable(tab, "Mara Quinn", 1989, 1995) == ["1989 solid", "1990 ended", "1995 solid"]
  expect not tab.is_checked(switch) and tab.is_disabled("Undo")
  file = download(tab)
  tab.click(switch)
  expect download(tab) == file and file.lines().size == 1 + 40
}

test "it works on a narrowed chart, and keeps its setting through Show all" {
  set_time_limit(120s)
  tab = switched_off(open_tab("/"))
  narrow(tab, first: "1989", last: "1997")
  expect tab.is_visible(notice) and caption(tab) == "The whole town, 1989 to 1997 6 of 8 bands"
  expect cable(tab, "Mara Quinn", 1989, 1997) == ["1989 solid", "1990 ended", "1995 solid"]
  expect cable(tab, "Cal Moreno", 1989, 1997) == ["1989 solid", "1994 ended", "1997 solid"]
  expect cable(tab, "Bea Lind", 1990, 1990) == ["1990 dotted"]
  tab.click("Show all")
  expect not tab.is_checked(switch) and cable(tab, "Mara Quinn", 1992, 1992) == []
}

test "years in a hidden band stay hollow, even between two long gaps" {
  tab = switched_off(
    open_scene(
      "Gulls: Ann, 1980, 1991; Gulls: Bo, 1980, 1980; Auks: Bo, 1984, 1987; Gulls: Bo, 1991, 1991"
    )
  )

  narrow(tab, player: "Ann")
  expect cable(tab, "Bo", 1980, 1991)
    == ["1980 solid", "1981 ended", "1984 in Auks", "1988 ended", "1991 solid"]
}

test "what's left out counts in neither number of crossings" {
  tab = open_scene(
    "Auks: Bo, 1980, 1984; Gulls: Cy Di, 1980, 1984; Terns: Ed, 1980, 1984;"
      + "Auks: Ann, 1980, 1980; Terns: Ann, 1984, 1984"
  )

  expect tab.texts(css("#crossings"))[0].contains("down from")
  tab.click(switch)
  expect tab.texts(css("#crossings")) == ["0 crossings"]
  tab.click("Untangle")
  expect tab.texts(css("#crossings")) == ["0 crossings"]
}

test "the stages and the time together are the same with the switch on or off" {
  tab = open_scene(gulls)
  tab.type(chooser, "Ann")
  tab.type("Year", "1986")
  stages = tab.texts(css(".stage"))
  mates = tab.texts(css(".bandmates li"))
  expect stages.size == 1 and mates.any(mate => mate.starts_with("Bo 9 years"))
  tab.click(switch)
  expect tab.texts(css(".stage")) == stages and tab.texts(css(".bandmates li")) == mates
}

test "the switch saves nothing, is no step for Undo, and affects no other tab" {
  tab = open_scene(gulls)
  other = open_tab("/")
  tab.click("Remove Ann in Gulls from 1980")
  (kept, theirs) = (saved(tab), picture(other))
  tab.click(switch)
  expect saved(tab) == kept and tab.stored_keys(:local) == ["scene"]
  expect other.is_checked(switch) and picture(other) == theirs
  tab.click(each("Put back", "Undo"))
  expect saved(tab).stints().size == 5 and not tab.is_checked(switch)
  other.click("Remove Cy in Gulls from 1984")
  expect not tab.is_checked(switch) and cable(tab, "Bo", 1986, 1986) == []
  tab.reload()
  expect tab.is_checked(switch)
}

test "it comes after Untangle for the keyboard, and keeps the focus" {
  tab = open_scene(gulls)
  tab.focus("Untangle")
  tab.press("tab")
  tab.press("space")
  expect tab.is_focused(switch) and tab.is_visible(notice) and cable(tab, "Bo", 1986, 1986) == []
  tab.press("space")
  expect cable(tab, "Bo", 1986, 1986) == ["1986 dotted"]
}

test "a finger works it on a phone, and it stays off for another scene" {
  tab = open_scene(gulls, has_touch: true)
  tab.resize(390, 844)
  tab.tap(switch)
  expect tab.is_visible(notice) and not tab.overflows_horizontally(css("html"))
  open_csv(tab, "b.csv", "Player,Band,From,To\nAl,Auks,1970,1970\nAl,Rooks,1980,1980".bytes)
  tab.click("Replace")
  expect tab.is_visible(notice)
    and cable(tab, "Al", 1970, 1980) == ["1970 solid", "1971 ended", "1980 solid"]
}

// Bo comes back from his long gap to another band.
const two_bands =
  "Gulls: Ann, 1980, 1985; Terns: Cy, 1980, 1985; Gulls: Bo, 1980, 1980; Terns: Bo, 1985, 1985"

test "the pieces of a cable glide into line, and out of it again" {
  tab = switched_off(open_scene(two_bands))
  bend = climb(tab, "Bo", 1980, 1985)
  tab.type(chooser, "Bo")
  wait(300ms)
  expect 0.0 < climb(tab, "Bo", 1980, 1985) < bend
  wait(1s)
  expect climb(tab, "Bo", 1980, 1985) == 0.0
  tab.click("Let go")
  wait(300ms)
  expect 0.0 < climb(tab, "Bo", 1980, 1985) < bend
}

test "switching in the middle of a glide ends it" {
  tab = open_scene(two_bands)
  tab.type(chooser, "Bo")
  wait(200ms)
  tab.click(switch)
  expect climb(tab, "Bo", 1980, 1985) == 0.0
}
