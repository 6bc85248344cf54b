import ./shorthand { stints_of }

fn told(lore: Str) -> List<Text> {
  events_in(stints_of(lore)).map(event => {
    "{dates.year_of(event.month)} {event.kind.label}: {event.text}"
  })
}

const gulls = "Gulls: A B C, 1980, 1984"

test "a band splits when its last lineup founds different bands within a year" {
  start = each("1984", "1985", "Dec 1985")
  expect told("{gulls}; Auks: A B, 1984, 1988; Terns: C X, {start}, 1988")
    == ["1984 Split: Gulls split into Auks (A, B) and Terns (C)."]
}

test "what only looks like a split" {
  other = each(
    "Terns: C, 1986, 1988",                        // Too long after.
    "Terns: X, 1982, 1988; Terns: C, 1985, 1988",  // C only joined.
    "Terns: A, 1985, 1988",                        // A is just in two bands.
    "Terns: C, Mar 1984, Jun 1984",                // A side project.
  )

  expect told("{gulls}; Auks: A B, 1985, 1988; {other}") == []
}

test "bands merge when at least half of each founds a new one" {
  both = "{gulls}; Auks: W X Y Z, 1981, 1984"
  expect told("{both}; Terns: A B X Y, 1985, 1988")
    == ["1985 Merger: Gulls (A, B) and Auks (X, Y) merged into Terns."]
  expect told("{both}; Terns: A B X, 1985, 1988") == []
  expect told("{gulls}; Auks: X Y, 1981, 1990; Terns: A B X Y, 1985, 1988") == []
}

test "two who leave a living band together have broken away" {
  going_on = "{gulls}; Gulls: D, 1980, 1990"
  expect told("{going_on}; Auks: A B, 1985, 1988")
    == ["1985 Breakaway: A and B broke away from Gulls to form Auks."]
  expect told("{going_on}; Auks: A X, 1985, 1988") == []
}

test "each return is judged by the lineup before it" {
  expect told("{gulls}; Gulls: A B X Y, 1990, 1991; Gulls: A B C, 1995, 1996") == [
    "1990 Reunion: Gulls reunited with 2 of the last 3: A and B.",
    "1995 Revival: Gulls returned in name, with 2 of the last 4.",
  ]
}

test "it's still a breakaway if the old band folds before the new one starts" {
  expect told("{gulls}; Gulls: D, 1980, Feb 1985; Auks: A B, Jun 1985, 1988")
    == ["1985 Breakaway: A and B broke away from Gulls to form Auks."]
}

test "going back to an old band isn't a merger" {
  between = "Auks: A, 1987, 1989; Terns: B, 1987, 1989"
  expect told("{gulls}; {between}; Gulls: A B, 1990, 1991")
    == ["1990 Reunion: Gulls reunited with 2 of the last 3: A and B."]
}

const lasting = "Gulls: Cy Di, 1980, 1995"
const left_for_terns = "{lasting}; Gulls: Ann Bo, 1980, 1983; Terns: Ann Bo, 1984, 1988"

test "a breakaway stands when one of those who left goes back" {
  expect told("{left_for_terns}; Gulls: Ann, 1992, 1995")
    == ["1984 Breakaway: Ann and Bo broke away from Gulls to form Terns."]
}

test "the same players can break away twice" {
  expect told("{left_for_terns}; Gulls: Ann Bo, 1989, 1991; Auks: Ann Bo, 1992, 1994") == [
    "1984 Breakaway: Ann and Bo broke away from Gulls to form Terns.",
    "1992 Breakaway: Ann and Bo broke away from Gulls to form Auks.",
  ]
}

test "going back to a side project doesn't make a breakaway of it" {
  terns = "Terns: Ed, 1984, 1995; Terns: Ann Bo, 1984, Mar 1984; Terns: Ann Bo, 1992, 1995"
  expect told("{lasting}; Gulls: Ann Bo, 1980, Oct 1984; {terns}") == []
}

test "stints that touch or overlap are one stay" {
  expect told("{left_for_terns}; Gulls: Ann Bo, {each("1984", "1982")}, 1995") == []
}

test "those who came back before the end are in the split, and didn't break away" {
  old_band = "Gulls: Cy, 1980, 1984; Gulls: Ann Bo, 1980, Mar 1984; Gulls: Ann Bo, Jul 1984, 1984"
  expect told("{old_band}; Auks: Cy, 1985, 1988; Terns: Ann Bo, 1985, 1988")
    == ["1984 Split: Gulls split into Auks (Cy) and Terns (Ann, Bo)."]
}

test "going back to a side project doesn't make a split of it" {
  terns = "Terns: Ed, 1984, 1995; Terns: Ann, 1984, Mar 1984; Terns: Ann, 1992, 1995"
  expect told("Gulls: Ann Bo, 1980, 1984; Auks: Bo, 1985, 1990; {terns}") == []
}

test "a band that stopped and came back can't merge with itself" {
  expect told("Gulls: A, 1980, Mar 1984; Gulls: B, Jul 1984, 1984; Terns: A B, 1985, 1988")
    == ["1984 Revival: Gulls returned in name, with 0 of the last 1."]
}

test "a stay with no end outlasts one that ends, even if that's still to come" {
  unrelated = each("", "Skuas: X, 2005, 2006")
  expect told("Gulls: A B, 1995, 2000; Auks: A, 2000,; Terns: B, Jun 2000,; {unrelated}")
    == ["2000 Split: Gulls split into Auks (A) and Terns (B)."]
}

test "someone who's still playing in both bands hasn't moved" {
  expect told("Gulls: A B, 1995,; Auks: A, 2000,; Terns: B, Jun 2000,") == []
}

test "a bare year ends in December, whatever the bandmates' months" {
  mixed = "Gulls: A B C, 1980, Jun 1984; Gulls: D, 1980, 1984"
  expect told("{mixed}; Gulls: D X Y, 1995, 1996")
    == ["1995 Reunion: Gulls reunited with 1 of the last 1: D."]
  expect told("{mixed}; Gulls: A B C, 1995, 1996")
    == ["1995 Revival: Gulls returned in name, with 0 of the last 1."]
}

test "it's no merger when one band's players were all in the other too" {
  expect told("{gulls}; Auks: A B, 1981, 1984; Terns: A B C, 1985, 1988") == []
}
