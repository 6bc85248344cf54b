// When a band's return may be called a reunion.
import ./lineups { Lineup, Period }

// Only this file can make one, so nothing else can call a return a reunion.
pub type Comeback {
  pub readonly last_lineup: List<Text>,
  pub readonly returning: List<Text>,
  pub readonly is_reunion: Bool,
}
  claim @is_reunion == (@returning.size * 2 > @last_lineup.size)

// The band has played before the period `at`, but not in the one just before it.
pub spec fn has_stopped(periods: [Period], at: Int, band: Str) -> Bool {
  require 0 <= at <= periods.size

  (any before in 0..at { periods[before].players_in(band) is not none })
    and periods[at - 1].players_in(band) is none
}

// More than half of those who last played as this band are in the lineup.
pub spec fn has_most_back(periods: [Period], at: Int, lineup: Lineup) -> Bool {
  require 0 <= at <= periods.size

  any before in 0..at {
    periods[before].players_in(lineup.band) is some(last)
      and (every since in before + 1..at { periods[since].players_in(lineup.band) is none })
      and 2 * last.count(player => lineup.players.has(player)) > last.size
  }
}

// Says how a lineup in the period `at` is a return. It's none if the band is new, or never stopped.
pub fn comeback(periods: [Period], at: Size, lineup: Lineup) -> Comeback? {
  require at <= periods.size
  claim (result is not none) == has_stopped(periods, at, lineup.band)
  claim if result is some(found) { found.is_reunion == has_most_back(periods, at, lineup) }
  claim if result is some(found) {
    is_last_lineup(periods, at, lineup.band, found.last_lineup)
      and found.returning == found.last_lineup.filter(player => lineup.players.has(player))
  }

  // Fans who are promised a reunion never find as many of the old faces missing as present.
  claim if result is some(found) and found.is_reunion {
    found.last_lineup.count(player => lineup.players.has(player))
      > found.last_lineup.count(player => not lineup.players.has(player))
  }

  latest = try periods[..at].find_last_where(period => period.players_in(lineup.band) is not none)
  if latest == at - 1 { return none }
  last_lineup = try periods[latest].players_in(lineup.band)
  returning = last_lineup.filter(player => lineup.players.has(player))
  is_reunion = returning.size * 2 > last_lineup.size
  Comeback { last_lineup, returning, is_reunion }
}

// These players were the band in some period, and it didn't play between then and `at`.
spec fn is_last_lineup(periods: [Period], at: Int, band: Str, players: List<Text>) -> Bool {
  require at <= periods.size

  any before in 0..at {
    periods[before].players_in(band) == players
      and every since in before + 1..at { periods[since].players_in(band) is none }
  }
}
