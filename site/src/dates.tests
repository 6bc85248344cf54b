test "a month is read however it's usually written" {
  typed = each("Jun 1984", " june  1984 ", "1984-06", "6/1984", "Jun. 1984", "June, 1984")
  expect When.parse(typed) == When { year: 1984, month: 6 }
}

test "what isn't plainly a date is refused" {
  typed = each("", "84", "19844", "1799", "2100", "Ju 1984", "1984-13", "1984-1986", "1 Jun 1984")
  expect When.parse(typed) is none
}

test "a date reads back from its label" (when: When) { expect When.parse(when.label()) == when }

test "a bare year runs from its January to its December" (year: Year) {
  (first, last) = (When { year }.first_month(), When { year }.last_month())
  expect (month_name(first), year_of(first)) == ("Jan", year)
  expect (month_name(last), year_of(last)) == ("Dec", year)
}
