// The scene that's on the page, which is saved in the browser, and what follows from it.
import locale
import storage
import ../dates { Month }
import ../lineups
import ../spreadsheet
import ../story

live store = storage.slot("scene", spreadsheet.example())

pub var today = this_month()

pub live kept = @store.value
pub live stints = @kept.stints()
pub live players = @kept.players()
pub live periods = lineups.history(@stints, @today)
pub live events = story.events_in(@periods)

fn this_month() -> Month {
  date = locale.local_date(Clock.now()) else panic("the clock is outside the calendar")
  date.year * 12 + date.month - 1
}
