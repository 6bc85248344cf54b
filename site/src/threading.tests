import ./shorthand { month, stints_of }

fn name_of(place: Place) -> Text {
  match place.role {
    :dotted => "-"
    :stem => "."
    else => place.name
  }
}

// Ann's links into each column that has any.
fn moves(lore: Str, shows_long_gaps: Bool = true) -> List<Text> {
  periods = lineups.history(stints_of(lore), month("2000"))
  columns = thread(periods, left_out: if shows_long_gaps { Set() } else { gaps.long_gaps(periods) })
  links = columns.map(column => column.links.filter(link => link.player == "Ann"))
  links.filter(hers => not hers.is_empty()).map(hers => {
    hers.map(link => "{name_of(link.from)}>{name_of(link.to)}").join(" ")
  })
}

test "a cable is dotted between two bands, and not before or after them" {
  lore = "Auks: Bo, 1978, 1986; Gulls: Ann, 1980, 1980; Terns: Ann, 1983, 1983"
  expect moves(lore) == ["Gulls>-", "->-", "->Terns"]
}

test "a second band forks the cable, which joins up again afterward" {
  expect moves("Gulls: Ann, 1980, 1983; Terns: Ann, 1981, 1982")
    == ["Gulls>Gulls Gulls>Terns", "Gulls>Gulls Terns>Terns", "Gulls>Gulls Terns>Gulls"]
}

test "a career that starts in two bands forks from a stem" {
  expect moves("Gulls: Ann, 1980, 1980; Terns: Ann, 1980, 1980") == ["->Gulls ->Terns"]
}

test "one branch can move while the other stays" {
  expect moves("Auks: Ann, 1980, 1981; Gulls: Ann, 1980, 1980; Terns: Ann, 1981, 1981")
    == ["->Auks ->Gulls", "Auks>Auks Gulls>Terns"]
}

test "a gap that's left out has no link into it, through it or out of it" {
  lore = "Gulls: Ann, 1980, 1981; Gulls: Ann, 1985, 1985; Terns: Ann, 1987, 1987"
  expect moves(lore, shows_long_gaps: false) == ["Gulls>Gulls", "Gulls>-", "->Terns"]
}

test "a cable that starts again in two bands forks from a point" {
  lore = "Auks: Ann, 1980, 1980; Gulls: Ann, 1985, 1985; Terns: Ann, 1985, 1985"
  expect moves(lore, shows_long_gaps: false) == [".>Gulls .>Terns"]
}
