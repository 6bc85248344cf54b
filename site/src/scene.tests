import ./shorthand { scene_of, stints_of }

test "a name in other capitals is the same name, and a stint isn't entered twice" {
  made = scene_of("Gulls: Zoë, 1980, 1981; GULLS: ZOË, 1980, 1981; gulls: zoë Bo, 1983, 1984")
  expect made.stints() == stints_of("Gulls: Zoë, 1980, 1981; Gulls: Zoë Bo, 1983, 1984")
}

test "a correction changes one entry, where it is" {
  var made = scene_of("Gulls: Ann bo Cy, 1980, 1981")
  made.correct(copy made.entries[1], stints_of("Gulls: Bo, 1979, 1981")[0])
  made.remove(1)
  expect made.stints() == stints_of("Gulls: Bo, 1979, 1981; Gulls: Cy, 1980, 1981")
}

test "a correction to an entry that has gone isn't lost" {
  var made = scene_of("Gulls: Ann, 1980, 1981")
  former = copy made.entries[0]
  made.remove(1)
  made.correct(former, stints_of("Gulls: Ann, 1980, 1982")[0])
  expect made.stints() == stints_of("Gulls: Ann, 1980, 1982")
}

test "renaming reaches every entry, and can join two spellings" {
  var made = scene_of("gulls: Ann Bo, 1980, 1981; Terns: Anne, 1982, 1983; Auks: Anne, 1984,")
  made.correct(copy made.entries[0], stints_of("Gulls: Ann, 1980, 1981")[0])
  made.correct(copy made.entries[3], stints_of("Auks: ann, 1984,")[0], Renaming { player: true })
  expect made.bands() == ["Gulls", "Terns", "Auks"]
  expect made.players() == ["Ann", "Bo"]
}
