import ./scene { Renaming, Scene }
import ./shorthand { Sketch, scene_of, sketched, stints_of }
import ./stints { Stint }
import ./story
import ./words

// Straight or curly quotation marks never change who is who, or what the story says.
const singles: List<Text> = ["'", "‘", "’"]
const doubles: List<Text> = [`"`, "“", "”"]

test "each quotation mark is the same as its own kind, and as no other character" {
  kind = each(singles, doubles)
  for code in 0..0x3100 {
    other = "{Char.of(code) else continue}"
    for mark in kind {
      expect is_same_name("O{mark}Brien", "O{other}Brien") == kind.has(other)
    }
  }
}

// By their bytes, a straight mark comes before these other names, and a curly one after them.
const names: List<Text> = [
  "O'Brien",
  "OBrien",
  "Olga",
  `"Tiny" Lee`,
  "Ann",
  "D'Arcy Lee",
  "D'Arcy Moss",
]

fn typed_with(marks: u8, name: Str) -> Text {
  name.replace("'", singles[marks % 3]).replace(`"`, doubles[marks / 3 % 3])
}

fn in_straight_marks(text: Str) -> Text {
  var straight: Text = text
  for mark in singles { straight = straight.replace(mark, "'") }
  for mark in doubles { straight = straight.replace(mark, `"`) }
  straight
}

// The ledger's names, the names under the figures, and the story.
fn shown(made: Scene) -> List<Text> {
  made.stints().map(stint => "{stint.player} in {stint.band}")
    + made.players().map(player => words.stage_name(player, made.players()))
    + story.events_in(made.stints()).map(event => "{event.month} {event.text}")
}

test "a scene reads the same, whichever marks each of its stints was typed with" (
  drawn: List<(Sketch, u8)>,
) {
  var straight = Scene {}, mixed = Scene {}
  for (sketch, marks) in drawn {
    stint = sketched([sketch])[0]
    (player, band) = (names[sketch.player % 7], names[sketch.band % 4])
    _ = straight.add(Stint { ..stint, player, band })
    _ = mixed.add(Stint {
      ..stint,
      player: typed_with(marks, player),
      band: typed_with(marks, band),
    })
  }

  expect shown(mixed).map(text => in_straight_marks(text)) == shown(straight)
}

test "the story lists names in the same order, whichever marks they have" {
  mark = each(singles)
  made = scene_of(
    "Gulls: Olga O{mark}Brien, 1980, 1984; Owls: Olga, 1985, 1986; O{mark}Jays: O{mark}Brien, 1985, 1986;"
      + "Gulls: Olga O{mark}Brien, 1995, 1996"
  )

  expect story.events_in(made.stints()).map(event => event.text) == [
    "Gulls split into O{mark}Jays (O{mark}Brien) and Owls (Olga).",
    "Gulls reunited with 2 of the last 2: O{mark}Brien and Olga.",
  ]
}

// An earlier version of the page kept each of these names apart, as a player and as a band.
fn saved_with(spellings: [Text]) -> Scene {
  var made = Scene {}
  for i, name in spellings {
    _ = made.add(stints_of("Gulls: Ann, {1980 + i},")[0])
    made.entries[i].stint = Stint { ..made.entries[i].stint, player: name, band: name }
  }

  made
}

test "a correction joins all the saved spellings, as the first was entered or as it's retyped" {
  spellings = each([singles[..1], singles[1..], singles[..]]).map(mark => "O{mark}Brien")
  var made = saved_with(spellings)
  former = copy each(made.entries)
  typed = each("O'Brien", "O‘Brien", "O’Brien", "o'brien")
  expect made.correct(former.stint, Stint { ..former.stint, player: typed, band: typed })
  wanted = if typed == former.stint.player { spellings[0] } else { typed }
  expect made.players() == [wanted] and made.bands() == [wanted]
  expect made.entries.size == spellings.size
}

test "renaming in every stint reaches all the saved spellings, and no other name" {
  var made = saved_with(["O'Brien", "O’Brien", "OBrien"])
  former = copy made.entries[each(0, 1)]
  renaming = Renaming { player: true, band: true }
  expect made.correct(former.stint, Stint { ..former.stint, player: "Bo", band: "Auks" }, renaming)
  expect made.players() == ["Bo", "OBrien"] and made.bands() == ["Auks", "OBrien"]
}

test "a dotted capital or a missing space makes another person" {
  expect scene_of("Gulls: İpek ipek J.J._Cale J._J._Cale, 1980, 1981").players().size == 4
}

test "a name that was pasted with odd spaces or unseen marks is the same name" {
  pasted =
    each("Ann\u{a0}Lee", "Ann\u{2009} Lee", "\u{200e}Ann Lee", "Ann Lee\u{200b}", "An\u{ad}n Lee")
  var made = scene_of("Gulls: Ann_Lee, 1980, 1981")
  _ = made.add(stints.Typed { player: pasted, band: "Gulls", from: "1990" }.to_stint())
  expect made.players() == ["Ann Lee"]
}

test "nothing that can't be seen makes a new player or band, or hides their initials" {
  for code in 0..0xe1000 {
    mark = Char.of(code) else continue
    if not mark.is_space() and not unicode.is_default_ignorable(mark) { continue }
    between = if mark.is_space() { "Ann{mark}Lee" } else { "An{mark}n Lee" }
    for name in ["{mark}Ann Lee", "Ann {mark}Lee", "Ann {mark} Lee", "Ann Lee{mark}", between] {
      pasted = stints.Typed { player: name, band: name, from: "1990" }.to_stint()
      expect words.initials(pasted.player) == "AL"

      // Either spelling may be the one that's entered first.
      plain = stints_of("Ann Lee: Ann_Lee, 1990,")[0]
      for (first, second) in [(plain, pasted), (pasted, plain)] {
        var made = Scene {}
        expect made.add(first) and not made.add(second)
      }
    }

    expect tidy("{mark} {mark}") == ""
  }
}

test "two spellings that are already saved are joined by correcting either" {
  var made = scene_of("Gulls: Ann_Lee, 1980, 1981; Terns: Bo, 1990, 1991")
  made.entries[1].stint.player = "Ann\u{a0}Lee"
  former = copy made.entries[each(0, 1)]
  expect made.correct(former.stint, former.stint.to_typed().to_stint())
  expect made.players().size == 1
}
