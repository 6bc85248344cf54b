import unicode
import ./shorthand { scene_of, stints_of }

test "a name in other capitals is the same name, and a stint isn't entered twice" {
  made = scene_of("Gulls: Zoë, 1980, 1981; GULLS: ZOË, 1980, 1981; gulls: zoë Bo, 1983, 1984")
  expect made.stints() == stints_of("Gulls: Zoë, 1980, 1981; Gulls: Zoë Bo, 1983, 1984")
}

test "a correction changes one entry, where it is" {
  var made = scene_of("Gulls: Ann bo Cy, 1980, 1981")
  expect made.correct(made.stints()[1], stints_of("Gulls: Bo, 1979, 1981")[0])
  expect made.remove(copy made.entries[0])
  expect made.stints() == stints_of("Gulls: Bo, 1979, 1981; Gulls: Cy, 1980, 1981")
}

test "a correction doesn't bring back a stint that has gone" {
  var made = scene_of("Gulls: Ann, 1980, 1981")
  former = copy made.entries[0]
  expect made.remove(former)
  expect not made.correct(former.stint, stints_of("Gulls: Ann, 1980, 1982")[0])
  expect made.stints() == []
}

test "renaming reaches every entry, and can join two spellings" {
  var made = scene_of("gulls: Ann Bo, 1980, 1981; Terns: Anne, 1982, 1983; Auks: Anne, 1984,")
  expect made.correct(made.stints()[0], stints_of("Gulls: Ann, 1980, 1981")[0])
  expect made.correct(made.stints()[3], stints_of("Auks: ann, 1984,")[0], Renaming { player: true })
  expect made.bands() == ["Gulls", "Terns", "Auks"]
  expect made.players() == ["Ann", "Bo"]
}

const spellings: List<Text> = ["Zoë Lee", "ZOË LEE", " zoë   lee", "Bo", "bo", "Cy"]

data Wording { player: u8, band: u8, year: u8 }
type Change = add(Wording) | correct(u8, Wording, Renaming) | remove(u8)

fn Wording.stint(self) -> Stint {
  (player, band) = (spellings[@player % 6], spellings[@band % 6])
  stints.Typed { player, band, from: "{1980 + Int(@year % 3)}" }.to_stint()
}

test "however a scene is edited, a name has one spelling, and a stint one entry with its own id" (
  changes: List<Change>,
) {
  var made = Scene {}
  for change in changes {
    match change {
      :add(wording) => _ = made.add(wording.stint())
      :correct(i, wording, renaming) => if made.entries.get(i % 4) is some(former) {
        expect made.correct(copy former.stint, wording.stint(), renaming)
      }
      :remove(i) => if made.entries.get(i % 8) is some(gone) { _ = made.remove(copy gone) }
    }

    for names in [made.players(), made.bands()] {
      expect Set.of(names.map(name => unicode.lower(name))).size == names.size
    }

    expect Set.of(made.entries.map(entry => entry.id)).size == made.entries.size
    expect Set.of(made.stints()).size == made.entries.size
  }
}

test "a correction changes what it was asked to, and loses no other stint" (
  entered: List<Wording>,
  chosen: u8,
  wording: Wording,
  renaming: Renaming,
) {
  var made = Scene {}
  for it in entered { _ = made.add(it.stint()) }
  former = copy (made.entries.get(chosen % 4) else return)
  (was, typed) = (former.stint, wording.stint())
  wanted = made.stints().map(it => {
    if it == was { return in_lower_case(typed) }
    player = if renaming.player and it.player == was.player { typed.player } else { it.player }
    band = if renaming.band and it.band == was.band { typed.band } else { it.band }
    in_lower_case(Stint { ..it, player, band })
  })

  expect made.correct(was, typed, renaming)
  expect made.stints().map(in_lower_case) == Set.of(wanted).keys()
}

fn in_lower_case(stint: Stint) -> Stint {
  Stint { ..stint, player: unicode.lower(stint.player), band: unicode.lower(stint.band) }
}
