// Dates as lore remembers them: a year, and the month if anyone knows it.
import json { Json }
import unicode

pub const earliest_year = 1800
pub const latest_year = 2099

const month_names: List<Text> = [
  "January", "February", "March", "April", "May", "June", "July", "August", "September", "October",
  "November", "December",
]

pub type Year = Int where earliest_year <= it <= latest_year
pub type MonthOfYear = Int where 1 <= it <= 12

// A count of months since January of the year 0, so that months can be compared and subtracted.
pub type Month = Int

pub data When { year: Year, month: MonthOfYear? = none }
pub When is Json

// A bare year stands for the whole of it, from January to December.
pub fn When.first_month(self) -> Month { @year * 12 + (@month else 1) - 1 }
pub fn When.last_month(self) -> Month { @year * 12 + (@month else 12) - 1 }

pub fn When.label(self) -> Text {
  if @month is none { "{@year}" } else { "{month_name(@first_month())} {@year}" }
}

// Reads "1984", "Jun 1984", "June 1984", "1984-06" or "6/1984".
pub fn When.parse(typed: Str) -> When? {
  spaced = typed.replace("-", " ").replace("/", " ").replace(".", " ").replace(",", " ")
  words = unicode.words(spaced)
  match words {
    [year] => When { year: try parse_year(year) }
    [first, second] => parse_both(first, second) else parse_both(second, first)
    else => none
  }
}

fn parse_both(year: Str, month: Str) -> When? {
  When { year: try parse_year(year), month: try parse_month(month) }
}

pub fn parse_year(word: Str) -> Year? { Year.of(try word.parse_digits(10)) }

fn parse_month(word: Str) -> MonthOfYear? {
  if word.parse_digits(10) is some(number) { return MonthOfYear.of(number) }

  // Two letters wouldn't tell June from July.
  if word.size < 3 { return none }
  index = try month_names.find_where(name => name.lower_ascii().starts_with(word.lower_ascii()))
  MonthOfYear.of(index + 1)
}

pub fn year_of(month: Month) -> Int { month.floor_div(12) }

pub fn is_january(month: Month) -> Bool { month.floor_mod(12) == 0 }

pub fn month_name(month: Month) -> Text { month_names[month.floor_mod(12)].first_bytes(3) }
