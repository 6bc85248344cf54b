// A scene as a CSV file, which is how it's backed up, passed on, or typed in bulk.
import csv
import unicode
import ./scene { Scene }
import ./spelling { tidy }
import ./stints { Instrument, Typed }
import ./words { listed }

const headings: List<Text> = ["Player", "Band", "Instrument", "From", "To"]
const most_words_told = 5
const example_file: [u8] = embed "example.csv"

pub data Unreadable { reason: Text }

// `unknown_instruments` has the word from each row whose instrument couldn't be kept.
pub data Opened { scene: Scene, unknown_instruments: List<Text> = [] }

// A made-up town, so that a first visit has something to look at.
pub fn example() -> Scene {
  read("Port Merrow", example_file.utf8_lossy()).scene catch _ {
    panic("the example has a mistake")
  }
}

pub fn write(kept: Scene) -> Text {
  var writer = csv.Writer.for_people(',', [:words, :words, :general, :words, :words])
  writer.write_row(headings)
  for stint in kept.stints() {
    typed = stint.to_typed()
    writer.write_row([typed.player, typed.band, typed.instrument.label, typed.from, typed.to])
  }

  // Excel needs this mark to read the file as UTF-8.
  "\u{feff}{writer.take_text()}"
}

// One bad row refuses the whole file, since a chart with a row missing would look complete.
pub fn read(title: Str, file: Str) -> Opened fails Unreadable {
  read_rows(title, file) catch csv.ParseError(e) { fail Unreadable { reason: "{e}." } }
}

fn read_rows(title: Str, file: Str) -> Opened {
  var rows = csv.named_reader(file, csv.guess_separator(file))
  rows.rename_columns(name => tidy(name).lower_ascii())
  if not ["player", "band", "from", "to"].all(name => rows.names.has(name)) {
    fail Unreadable { reason: "its first row has to name the columns Player, Band, From and To." }
  }

  var found = Opened { scene: Scene { title } }
  while rows.next() {
    if rows.row.all(it => it.is_blank()) { continue }
    word = tidy(cell(rows, "instrument"))
    instrument = Instrument.from_name(word.lower_ascii())
    if instrument is none and not word.is_empty() { found.unknown_instruments.push(word) }
    stint = typed_in(rows, instrument else :other).to_stint() catch mistake {
      fail Unreadable { reason: "see line {rows.line}. {mistake.advice}" }
    }

    _ = found.scene.add(stint)
  }

  found
}

fn typed_in(rows: csv.Reader, instrument: Instrument) -> Typed {
  Typed {
    player: cell(rows, "player"),
    band: cell(rows, "band"),
    instrument,
    from: cell(rows, "from"),
    to: cell(rows, "to"),
  }
}

fn cell(rows: csv.Reader, heading: Str) -> Text { csv.unescape_formula(rows.get(heading) else "") }

// What the keeper has to be told once the file is open, if anything.
pub fn Opened.notice(self, file_name: Str) -> Text? {
  claim (result is none) == @unknown_instruments.is_empty()

  if @unknown_instruments.is_empty() { return none }
  var seen = Set<Text>()
  distinct = @unknown_instruments.filter(word => seen.add(unicode.name_key(word)))
  var told = distinct[..min(distinct.size, most_words_told)].map(word => "“{word}”")
  untold = distinct.size - told.size
  if untold > 0 { told.push(untold.with_noun("more word", "more words")) }
  rows = @unknown_instruments.size.with_noun("row", "rows")
  known = listed(Instrument.all.map(it => "{it.label}"))
  "In {file_name}, the instrument in {rows} became Other: {listed(told)}. The page knows {known}."
}
