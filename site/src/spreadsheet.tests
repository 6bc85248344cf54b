import ./shorthand { Sketch, sketched, stints_of }

test "the example reads back from its own file" {
  expect example().entries.size == 40
  expect read("Port Merrow", write(example())) == Opened { scene: example() }
}

test "any mix of dates reads back from its file" (sketches: List<Sketch>, instrument: Instrument) {
  var kept = Scene {}
  for stint in sketched(sketches) { _ = kept.add(stints.Stint { ..stint, instrument }) }
  expect read("", write(kept)) == Opened { scene: kept }
}

test "a name that a spreadsheet would meddle with reads back as it was" {
  name =
    each("=1+1", "'Til Tuesday", "+44", "007", `Earth, "Wind"; Fire`, "Motörhead", "'68", "'007")
  var kept = Scene {}
  _ = kept.add(Typed { player: name, band: name, from: "Jun 1984" }.to_stint())
  expect read("", write(kept)) == Opened { scene: kept }
}

test "columns may be in any order, and the instrument may be left out" {
  found = read("", "band; PLAYER;to;from\nGulls;Ann;;1984-06\n;;;\n").scene.stints()
  expect found == [stints.Stint { ..stints_of("Gulls: Ann, Jun 1984,")[0], instrument: :other }]
}

test "other columns are ignored without a notice, even Instruments" {
  opened = read("Oban", "Player,Band,Instruments,From,To,Notes\nAnn,Gulls,Bass,2001-02,,loud")
  expect opened.scene.stints()
    == [stints.Stint { ..stints_of("Gulls: Ann, Feb 2001,")[0], instrument: :other }]
  expect opened.scene.title == "Oban" and opened.notice("Oban.csv") is none
}

test "a file with a mistake is refused, and says where it is" {
  expect read("", "Player,Band,From,To\nAnn,Gulls,1980,\nBo,Gulls,1984,1982") fails Unreadable {
    reason: "see line 3. They can't have left before they joined.",
  }

  expect read(
    "",
    each("", "Name,Group\nAnn,Gulls", "Player,Band,From,To\n\"Ann"),
  ) fails Unreadable { .. }
}

test "no-break spaces from a web page are read as spaces" {
  file = "Player,Band,Instrument,From,To\nAnn Lee,The Gulls,Bass ,Jun 1984,\n"
  expect read("", file.replace(" ", "\u{a0}").replace("To", "To\u{a0}")) == read("", file)
}

// Each is what a cell may hold, and the instrument that it's to be kept as.
const cells: List<(Text, Instrument?)> = [
  ("Vocals", :vocals), ("guitar", :guitar), (" Bass ", :bass), ("DRUMS", :drums), ("Keys", :keys),
  ("Horns", :horns), ("Strings", :strings), ("other", :other), ("", :other), (" ", :other),
  ("Piano", none), ("PIANO", none), ("Drum", none), ("Bass guitar", none), ("Sax, flute", none),
  ("Cajón", none), ("CAJÓN", none), ("?", none),
]

test "each row's instrument is either kept or reported, and none is guessed" (
  drawn: List<(u8, u8)>,
) {
  var file = "Player,Band,Instrument,From,To\n"
  var kept = Set<(Text, Instrument)>(), reported = List<Text>()
  for (player, choice) in drawn {
    (word, instrument) = cells[choice % cells.size]
    file.add("P{player % 4},Gulls,\"{word}\",1980,1984\n")
    kept.add(("P{player % 4}", instrument else :other))
    if instrument is none { reported.push(word) }
  }

  found = read("", file)
  expect found.scene.stints().map(stint => (stint.player, stint.instrument)) == kept.keys()
  expect found.unknown_instruments == reported
}

test "the notice counts rows, and gives each word once as it was first written, up to five" {
  (column, wanted) = each(
    ("Tuba", "1 row became Other: “Tuba”."),
    ("cajón Tuba CAJÓN cajon", "4 rows became Other: “cajón”, “Tuba” and “cajon”."),
    ("e d c b a E", "6 rows became Other: “e”, “d”, “c”, “b” and “a”."),
    ("e d c b a f F", "7 rows became Other: “e”, “d”, “c”, “b”, “a” and 1 more word."),
  )

  rows = column.words().list().map(word => "Ann,Gulls,{word},1980,")
  found = read("", "Player,Band,Instrument,From,To\n{rows.join("\n")}")
  expect found.notice("a.csv") is some(told) and told.contains(" in {wanted} The page knows")
}
