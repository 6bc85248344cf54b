import ./shorthand { month, stints_of }

// Whether the one band that's playing in 1990 has reunited.
fn verdict(lore: Str) -> Bool? {
  periods = lineups.history(stints_of(lore), month("Dec 1990"))
  at = periods.size - 1
  comeback(periods, at, periods[at].lineups[0])?.is_reunion
}

test "exactly half isn't enough" {
  expect verdict("Gulls: A B C D, 1980, 1981; Gulls: A B, 1990,") == false
  expect verdict("Gulls: A B C D, 1980, 1981; Gulls: A B C, 1990,") == true
  expect verdict("Gulls: A B C, 1980, 1981; Gulls: A B, 1990,") == true
  expect verdict("Gulls: A, 1980, 1981; Gulls: B, 1990,") == false
}

test "newcomers count neither for it nor against it" {
  expect verdict("Gulls: A B C, 1980, 1981; Gulls: A B W X Y Z, 1990,") == true
  expect verdict("Gulls: A B C, 1980, 1981; Gulls: A W X Y Z, 1990,") == false
}

test "it's the last lineup that counts, and not the founders" {
  changed = "Gulls: A B C, 1980, 1981; Gulls: X Y Z, 1982, 1983"
  expect verdict("{changed}; Gulls: A B C, 1990,") == false
  expect verdict("{changed}; Gulls: X Y, 1990,") == true
  expect verdict("{changed}; Gulls: A, 1986, 1986; Gulls: X Y Z, 1990,") == false
}

test "a band has to have stopped before it can return" {
  expect verdict("Gulls: A, 1990,") is none
  expect verdict("Gulls: A, 1980, 1989; Gulls: A, 1990,") is none
  expect verdict("Gulls: A, 1980, Nov 1989; Gulls: A, 1990,") == true
}
