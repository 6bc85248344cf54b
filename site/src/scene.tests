import ./shorthand { scene_of, stints_of }
import ./words

test "a name in other capitals is the same name, and a stint isn't entered twice" {
  made = scene_of("Gulls: Zoë, 1980, 1981; GULLS: ZOË, 1980, 1981; gulls: zoë Bo, 1983, 1984")
  expect made.stints() == stints_of("Gulls: Zoë, 1980, 1981; Gulls: Zoë Bo, 1983, 1984")
}

test "a dotted capital or a missing space makes another person" {
  expect scene_of("Gulls: İpek ipek J.J._Cale J._J._Cale, 1980, 1981").players().size == 4
}

test "a correction changes one entry, where it is" {
  var made = scene_of("Gulls: Ann bo Cy, 1980, 1981")
  expect made.correct(made.stints()[1], stints_of("Gulls: Bo, 1979, 1981")[0])
  expect made.remove(copy made.entries[0])
  expect made.stints() == stints_of("Gulls: Bo, 1979, 1981; Gulls: Cy, 1980, 1981")
}

test "a correction doesn't bring back a stint that has gone" {
  var made = scene_of("Gulls: Ann, 1980, 1981")
  former = copy made.entries[0]
  expect made.remove(former)
  expect not made.correct(former.stint, stints_of("Gulls: Ann, 1980, 1982")[0])
  expect made.stints() == []
}

test "renaming reaches every entry, and can join two spellings" {
  var made = scene_of("gulls: Ann Bo, 1980, 1981; Terns: Anne, 1982, 1983; Auks: Anne, 1984,")
  expect made.correct(made.stints()[0], stints_of("Gulls: Ann, 1980, 1981")[0])
  expect made.correct(made.stints()[3], stints_of("Auks: ann, 1984,")[0], Renaming { player: true })
  expect made.bands() == ["Gulls", "Terns", "Auks"]
  expect made.players() == ["Ann", "Bo"]
}

const spellings: List<Text> = ["Zoë Lee", "ZOË LEE", " zoë   lee", "Bo", "bo", "Cy"]

data Wording { player: u8, band: u8, year: u8 }
type Change = add(Wording) | correct(u8, Wording, Renaming) | remove(u8)

fn Wording.stint(self) -> Stint {
  (player, band) = (spellings[@player % 6], spellings[@band % 6])
  stints.Typed { player, band, from: "{1980 + Int(@year % 3)}" }.to_stint()
}

test "however a scene is edited, a name has one spelling, and a stint one entry with its own id" (
  changes: List<Change>,
) {
  var made = Scene {}
  for change in changes {
    match change {
      :add(wording) => _ = made.add(wording.stint())
      :correct(i, wording, renaming) => if made.entries.get(i % 4) is some(former) {
        expect made.correct(copy former.stint, wording.stint(), renaming)
      }
      :remove(i) => if made.entries.get(i % 8) is some(gone) { _ = made.remove(copy gone) }
    }

    for names in [made.players(), made.bands()] {
      expect Set.of(names.map(name => unicode.lower(name))).size == names.size
    }

    expect Set.of(made.entries.map(entry => entry.id)).size == made.entries.size
    expect Set.of(made.stints()).size == made.entries.size
  }
}

test "a correction changes what it was asked to, and loses no other stint" (
  entered: List<Wording>,
  chosen: u8,
  wording: Wording,
  renaming: Renaming,
) {
  var made = Scene {}
  for it in entered { _ = made.add(it.stint()) }
  former = copy (made.entries.get(chosen % 4) else return)
  (was, typed) = (former.stint, wording.stint())
  wanted = made.stints().map(it => {
    if it == was { return in_lower_case(typed) }
    player = if renaming.player and it.player == was.player { typed.player } else { it.player }
    band = if renaming.band and it.band == was.band { typed.band } else { it.band }
    in_lower_case(Stint { ..it, player, band })
  })

  expect made.correct(was, typed, renaming)
  expect made.stints().map(in_lower_case) == Set.of(wanted).keys()
}

fn in_lower_case(stint: Stint) -> Stint {
  Stint { ..stint, player: unicode.lower(stint.player), band: unicode.lower(stint.band) }
}

test "a name that was pasted with odd spaces or unseen marks is the same name" {
  pasted =
    each("Ann\u{a0}Lee", "Ann\u{2009} Lee", "\u{200e}Ann Lee", "Ann Lee\u{200b}", "An\u{ad}n Lee")
  var made = scene_of("Gulls: Ann_Lee, 1980, 1981")
  _ = made.add(stints.Typed { player: pasted, band: "Gulls", from: "1990" }.to_stint())
  expect made.players() == ["Ann Lee"]
}

test "nothing that can't be seen makes a new player or band, or hides their initials" {
  for code in 0..0xe1000 {
    mark = Char.of(code) else continue
    if not mark.is_space() and not unicode.is_default_ignorable(mark) { continue }
    between = if mark.is_space() { "Ann{mark}Lee" } else { "An{mark}n Lee" }
    for name in ["{mark}Ann Lee", "Ann {mark}Lee", "Ann {mark} Lee", "Ann Lee{mark}", between] {
      pasted = stints.Typed { player: name, band: name, from: "1990" }.to_stint()
      expect words.initials(pasted.player) == "AL"

      // Either spelling may be the one that's entered first.
      plain = stints_of("Ann Lee: Ann_Lee, 1990,")[0]
      for (first, second) in [(plain, pasted), (pasted, plain)] {
        var made = Scene {}
        expect made.add(first) and not made.add(second)
      }
    }

    expect stints.tidy("{mark} {mark}") == ""
  }
}

test "two spellings that are already saved are joined by correcting either" {
  var made = scene_of("Gulls: Ann_Lee, 1980, 1981; Terns: Bo, 1990, 1991")
  made.entries[1].stint.player = "Ann\u{a0}Lee"
  former = copy made.entries[each(0, 1)]
  expect made.correct(former.stint, former.stint.to_typed().to_stint())
  expect made.players().size == 1
}
