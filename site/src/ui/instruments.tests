// An instrument in a file is either kept, or the keeper is told that it wasn't.
import test_tabs { css, open_tab, wait }
import ./steps { enter, ledger_rows, open_csv, open_scene }

with test_tabs

const notice = "#unknown-instruments"
const known = "The page knows Vocals, Guitar, Bass, Drums, Keys, Horns, Strings and Other."
const six: List<Text> = ["Saxophone", "Piano", "saxophone", "DRUMS", "", "Other"]
const seven: List<Text> = ["Piano", "Banjo", "Flute", "Tuba", "Harp", "Oboe", "Sitar"]

fn file_of(instruments: [Text]) -> Text {
  var file = "Player,Band,Instrument,From,To\n"
  for i, instrument in instruments { file.add("P{i},Gulls,{instrument},1980,1984\n") }
  file
}

test "a file's unknown instruments become Other, and a notice says so until it's dismissed" {
  tab = open_tab("/")
  open_csv(tab, "a.csv", file_of(six).bytes)
  expect ledger_rows(tab).map(row => row.cut_last(' ').1 else "")
    == ["Other", "Other", "Other", "Drums", "Other", "Other"]
  told = "In a.csv, the instrument in 3 rows became Other: “Saxophone” and “Piano”. {known}"
  expect tab.texts(css("{notice} p")) == [told]
  wait(1m)
  expect tab.texts(css("{notice} p")) == [told]
  tab.click(css("{notice} button"))
  expect not tab.is_visible(css(notice))
}

test "a known instrument, a blank, Other itself or no such column needs no notice" {
  tab = open_tab("/")
  open_csv(tab, "a.csv", each(file_of(six[3..]), "Player,Band,From,To\nAnn,Gulls,1980,").bytes)
  expect tab.is_visible("Opened a.csv.") and not tab.is_visible(css(notice))
}

test "the notice gives five words and counts the rest, and fits a phone" {
  tab = open_tab("/")
  tab.resize(390, 800)
  first = each("Piano", "Hurdygurdy".repeat(8))
  open_csv(tab, "a.csv", file_of([first] + seven[1..]).bytes)
  expect tab.texts(css("{notice} p")) == [
    "In a.csv, the instrument in 7 rows became Other: “{first}”, “Banjo”, “Flute”, “Tuba”, “Harp” and 2 more words. {known}",
  ]

  box = tab.bounding_box(css(notice))
  expect box.x >= 0.0
    and box.x + box.width <= 390.0
    and box.y >= 0.0
    and box.y + box.height <= 800.0
  expect not tab.overflows_horizontally(css("html, {notice}, {notice} p"))
  tab.click(css("{notice} button"))
  expect not tab.is_visible(css(notice))
}

test "a file that's refused, or isn't agreed to, has no notice" {
  tab = open_scene("Gulls: Ann, 1980, 1982")
  open_csv(tab, "a.csv", "{file_of(seven)}Bo,Gulls,Bass,84,".bytes)
  expect tab.has_text(css(".toast"), "a.csv wasn't opened") and not tab.is_visible(css(notice))
  open_csv(tab, "b.csv", file_of(seven).bytes)
  expect not tab.is_visible(css(notice))
  tab.click("Cancel")
  expect not tab.is_visible(css(notice))
}

test "the notice outlasts an edit and a canceled replacement, and goes with its scene" {
  tab = open_tab("/")
  open_csv(tab, "a.csv", file_of(six).bytes)
  enter(tab, "Ann", "Gulls", "1980", "1982")
  way = each("Start a new scene", "Show the example", "Open a CSV file")
  for answer in ["Cancel", "Replace"] {
    if way == "Open a CSV file" {
      open_csv(tab, "{answer}.csv", file_of(["Bass"]).bytes)
    } else {
      tab.click("Scene")
      tab.click(way)
    }

    tab.click(answer)
    expect tab.is_visible(css(notice)) == (answer == "Cancel")
  }
}
