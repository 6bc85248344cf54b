// The year whose lineups are on the stages.
import ../dates
import ../lineups
import ./calendar
import ./lens
import ./scrolling

const year_on_show = 1.2s

var pointed: Int? = none

pub live (first_year, last_year) = lineups.years_of(lens.periods, calendar.today)

live busiest_month = lens.periods.min_by(period => -period.lineups.size)?.first else calendar.today

// A year stays lit when the pointer leaves, so that its stages can be reached and clicked.
pub live year = (@pointed else dates.year_of(@busiest_month)).clamp(@first_year, @last_year)

// The chart's first column in that year that has a band in it.
pub live column = lens.periods.find_where(period => {
  dates.year_of(period.first) == @year and not period.lineups.is_empty()
})

pub fn leave_silent_year() {
  if @column is none { @pointed = none }
}

// The pointer is ignored while the years are playing, so that passing over the chart doesn't make
// them jump.
pub fn point_at(year: Int) {
  if not play.running { @pointed = year }
}

pub fn go_to(year: Int) {
  play.stop()
  show(year)
}

pub fn play_or_pause() {
  if play.running { play.stop() } else { play() }
}

// Carries on from the lit year, unless that's the last or nobody has chosen one yet.
pub action play() {
  skip if running

  if @pointed is none or @year == @last_year { show(@first_year) }
  while @year < @last_year {
    await sleep(year_on_show)
    show(@year + 1)
  }
}

// The story can tell of a year that's beyond a narrowed chart's ruler.
fn show(year: Int) {
  @pointed = year
  scrolling.show_year(@year)
}
