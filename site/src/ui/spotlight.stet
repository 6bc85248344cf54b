// The year whose lineups are on the stages.
import ../dates
import ./archive

var pointed: Int? = none

// The first period is the silent month before the first band.
pub live first_year = dates.year_of(archive.periods.get(1)?.first else archive.today)
pub live last_year = dates.year_of(archive.periods.last()?.last else archive.today)

live busiest_month =
  archive.periods.min_by(period => -period.lineups.size)?.first else archive.today

// A year stays lit when the pointer leaves, so that its stages can be reached and clicked.
pub live year = (@pointed else dates.year_of(@busiest_month)).clamp(@first_year, @last_year)

pub fn point_at(year: Int) { @pointed = year }
