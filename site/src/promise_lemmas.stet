// Steps in the proofs of promises.stet, in the order of its rules. None is a rule in itself.
import ./braid { Bundle, Column, Role, has_cable, has_role, is_at }
import ./career { months_together }
import ./dates { Month }
import ./excerpt { goes_on, has_begun, keeps_to_cables }
import ./gaps { is_gap, is_in_long_gap }
import ./joins { are_joined }
import ./layout { is_layout_of }
import ./lineups { Lineup, Period, are_distinct, are_faithful, are_unbroken, is_busy, is_member }
import ./narrowing { Years }
import ./promise_terms {
  Spot, is_earned, is_in_gap, is_last_lineup, is_linked_everywhere, months_shared, was_in,
  was_in_any, was_playing, were_together,
}
import ./spine
import ./stacking
import ./stints { Stint }
import ./story { Event, tells_return }

pub proof fn members_are_as_entered(entered: [Stint], period: Period, month: Month) {
  require are_faithful([period], entered) and period.first <= month <= period.last
  claim every band: Text {
    every player: Text {
      is_member(period, band, player) == was_in(entered, band, player, month)
    }
  }
}

pub proof fn links_are_kept(posed: [Column], threaded: [Column], at: Size, player: Text) {
  require is_layout_of(posed, threaded) and 0 < at < posed.size
  require are_joined(threaded[at - 1].bundles, threaded[at].bundles, threaded[at].links)
  require has_cable(threaded[at - 1].bundles, player)
  claim is_linked_everywhere(posed, at, player)

  prove any bundle in threaded[at - 1].bundles {
    is_at(threaded[at - 1].bundles, player, bundle.place)
  }
}

pub proof fn layouts_stay_threaded(threaded: [Column], arranged: [Column], player: Text) {
  require spine.is_threaded(threaded, player) and is_layout_of(arranged, threaded)
  claim spine.is_threaded(arranged, player)

  prove every at in 0..arranged.size {
    has_role(arranged[at].bundles, player, :band) == has_role(threaded[at].bundles, player, :band)
  }
}

pub proof fn judges_by_stints(
  entered: [Stint],
  periods: [Period],
  at: Size,
  lineup: Lineup,
  event: Event,
  names: [Text],
  last: Month,
) {
  require are_faithful(periods, entered) and are_unbroken(periods)
  require at < periods.size and periods[at].lineups.has(lineup)
  require tells_return(event, periods, at, lineup)
  require is_last_lineup(entered, event.band, names, last, event.month)
  claim is_earned(entered, event, names, last)

  band = event.band
  before = periods[..at].find_last_where(it => it.players_in(band) is not none) else return
  players = periods[before].players_in(band) else return
  lineups.periods_are_in_order(periods)
  has_those_entered(entered, periods[before], band, periods[before].last)
  has_those_entered(entered, periods[at], band, event.month)
  prove was_in(entered, band, players[0], periods[before].last)
  lineups.month_has_a_period(periods, last, at)
  prove was_in(entered, band, names[0], last)
  prove every since in before + 1..at {
    not periods[since].first <= last <= periods[since].last
  } by {
    if periods[since].first <= last <= periods[since].last {
      has_those_entered(entered, periods[since], band, last)
    }
  }

  // The lineup that the story compared with is the one that was last entered.
  prove last == periods[before].last
  prove before < at - 1 and last < event.month - 1
  same_names(players, names)
  prove players.count(player => lineup.players.has(player))
    == names.count(player => was_in(entered, band, player, event.month))
}

proof fn has_those_entered(entered: [Stint], period: Period, band: Text, month: Month) {
  require are_faithful([period], entered) and period.first <= month <= period.last
  claim match period.players_in(band) {
    some(players) => players.size > 0
      and are_distinct(players)
      and every player: Text { players.has(player) == was_in(entered, band, player, month) }
    none => every player: Text { not was_in(entered, band, player, month) }
  }
}

proof fn same_names(one: [Text], other: [Text]) {
  require are_distinct(one) and are_distinct(other)
  require every name: Text { one.has(name) == other.has(name) }
  claim is_permutation(one, other)
}

pub proof fn roles_are_kept(after: [Bundle], before: [Bundle], player: Text) {
  require stacking.have_same_members(after, before)
  claim every role: Role {
    has_role(after, player, role) == has_role(before, player, role)
  }
}

// `periods` are a narrowed chart's, and `month` is in its column `at`, which is under the ruler.
spec fn is_narrowed_column(
  whole: [Period],
  shown: [Text],
  years: Years,
  periods: [Period],
  at: Int,
  month: Month,
) -> Bool {
  are_unbroken(periods)
    and excerpt.are_true(periods, whole, shown, years)
    and (every period in periods { keeps_to_cables(period, whole, shown, years) })
    and 0 < at < periods.size
    and not periods[at].is_margin
    and periods[at].first <= month <= periods[at].last
}

pub proof fn column_is_as_entered(
  entered: [Stint],
  whole: [Period],
  shown: [Text],
  years: Years,
  periods: [Period],
  at: Size,
  month: Month,
  player: Text,
) {
  require are_faithful(whole, entered)
    and is_narrowed_column(whole, shown, years, periods, at, month)
  claim every band: Text {
    is_member(periods[at], band, player)
      == (shown.has(band) and was_in(entered, band, player, month))
  }

  spec is_hiding = was_in_any(entered, shown, false, player, month)
  spec is_drawn =
    has_begun(whole, shown, years, player, month) and goes_on(whole, shown, years, player, month)
  claim if periods[at].hollow.has(player) { is_hiding }
  claim if is_busy(periods[at], player) { was_playing(entered, player, month) }
  claim if is_hiding and is_drawn { periods[at].hollow.has(player) }
  claim if was_in_any(entered, shown, true, player, month) {
    is_drawn and lineups.is_playing(periods[at], player)
  }

  prove excerpt.is_true_in(month, periods[at], whole, shown, years)
}

pub proof fn is_between_ends(
  whole: [Period],
  shown: [Text],
  years: Years,
  periods: [Period],
  at: Size,
  month: Month,
  player: Text,
) {
  require is_narrowed_column(whole, shown, years, periods, at, month)
  require any earlier in 0..at { is_busy(periods[earlier], player) }
  require any later in at + 1..periods.size { is_busy(periods[later], player) }
  claim has_begun(whole, shown, years, player, month)
    and goes_on(whole, shown, years, player, month)

  lineups.periods_are_in_order(periods)
}

pub proof fn is_busy_as_entered(entered: [Stint], period: Period, month: Month, player: Text) {
  require are_faithful([period], entered) and period.hollow.is_empty()
  require period.first <= month <= period.last
  claim is_busy(period, player) == was_playing(entered, player, month)
}

// The columns have the same gap as the stints, and it's as long.
pub proof fn gap_is_as_entered(
  entered: [Stint],
  periods: [Period],
  player: Text,
  left: Spot,
  now: Spot,
  back: Spot,
) {
  require are_unbroken(periods) and is_in_gap(entered, periods, player, left, now, back)
  require is_busy(periods[left.at], player) and is_busy(periods[back.at], player)
  require every at in left.at..=back.at {
    every month in periods[at].first..=periods[at].last {
      if is_busy(periods[at], player) { was_playing(entered, player, month) }
    }
  }

  claim left.at < now.at < back.at and not is_busy(periods[now.at], player)
  claim is_in_long_gap(periods, player, now.at) == (back.month - left.month - 1 > 24)

  lineups.periods_are_in_order(periods)

  // A column is all in the gap or all out of it, so the gap starts and ends between columns.
  prove periods[left.at].last == left.month and periods[back.at].first == back.month
  prove is_gap(periods, player, left.at, back.at)
}

pub proof fn periods_add_up(
  entered: [Stint],
  today: Month,
  periods: [Period],
  one: Text,
  other: Text,
  count: Int,
) {
  require are_faithful(periods, entered) and are_unbroken(periods) and 0 < count <= periods.size
  require today >= 0 and periods[0].first >= 0
  require every month in 0..periods[0].first { not were_together(entered, one, other, month) }
  claim months_together(periods[..count], one, other, today)
    == months_shared(entered, one, other, 0, min(periods[count - 1].last, today) + 1)

  period = periods[count - 1]
  if count > 1 {
    periods_add_up(entered, today, periods, one, other, count - 1)
  }

  lineups.periods_are_in_order(periods)
  (from, end) = (min(period.first, today + 1), min(period.last, today) + 1)
  range_list_join(0, from, end)
  prove every month in from..end {
    were_together(entered, one, other, month) == career.share_a_band(period, one, other)
  }
}
