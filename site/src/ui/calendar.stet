// Today's date, which is read once, when the page loads.
import locale
import ../dates { Month }

pub var today = this_month()

fn this_month() -> Month {
  date = locale.local_date(Clock.now()) else panic("the clock is outside the calendar")
  date.year * 12 + date.month - 1
}
