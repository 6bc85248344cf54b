// The page's rules, stated from the stints that were entered to the laid-out braid and the story.
// Each step has its own claims, and these show that nothing falls between them.
import ./braid { Column, has_cable, has_role, have_no_doubles, is_at, is_bundled }
import ./career { Bandmate, months_together }
import ./dates { Month }
import ./excerpt { goes_on, has_begun, keeps_to_cables }
import ./gaps { Gaps, is_gap, is_in_long_gap }
import ./idling { has_at_most_a_stem }
import ./joins { are_joined }
import ./layout { is_layout_of }
import ./lineups {
  Lineup, Period, are_distinct, are_faithful, are_unbroken, is_busy, is_entered_for, is_member,
}
import ./narrowing { Years }
import ./runs { are_in_order, cover }
import ./spine { Spine }
import ./stacking
import ./stints { Stint }
import ./story { Event, tells_return }
import ./threading

// A career is straightened in a braid that's already arranged, so this makes both poses a layout of
// the braid as it was threaded.
pub proof fn layouts_add_up(threaded: [Column], arranged: [Column], straightened: [Column]) {
  require is_layout_of(arranged, threaded) and is_layout_of(straightened, arranged)
  claim is_layout_of(straightened, threaded)
}

pub proof fn bundles_are_as_entered(
  entered: [Stint],
  today: Month,
  periods: [Period],
  left_out: Gaps,
  posed: [Column],
  at: Size,
  month: Month,
) {
  require periods == lineups.history(entered, today)
  require is_layout_of(posed, threading.thread(periods, left_out: left_out))
  require at < periods.size and periods[at].first <= month <= periods[at].last
  claim have_no_doubles(posed[at].bundles)
  claim every band: Text {
    every player: Text {
      is_bundled(posed[at].bundles, band, player) == any stint in entered {
        stint.band == band and stint.player == player and is_entered_for(stint, month)
      }
    }
  }

  members_are_as_entered(entered, periods[at], month)
}

proof fn members_are_as_entered(entered: [Stint], period: Period, month: Month) {
  require are_faithful([period], entered) and period.first <= month <= period.last
  claim every band: Text {
    every player: Text {
      is_member(period, band, player) == was_in(entered, band, player, month)
    }
  }
}

// Someone who's entered in two bands at once has a branch into each, from their own cable.
pub proof fn two_bands_fork(
  entered: [Stint],
  today: Month,
  periods: [Period],
  left_out: Gaps,
  posed: [Column],
  at: Size,
  month: Month,
  one: Stint,
  other: Stint,
) {
  require periods == lineups.history(entered, today)
  require is_layout_of(posed, threading.thread(periods, left_out: left_out))
  require at < periods.size and periods[at].first <= month <= periods[at].last
  require entered.has(one) and is_entered_for(one, month)
  require entered.has(other) and is_entered_for(other, month)
  require one.player == other.player and one.band != other.band
  claim at > 0 and has_branch(posed, at, one) and has_branch(posed, at, other)

  threaded = threading.thread(periods, left_out: left_out)
  prove is_member(periods[at], one.band, one.player)
    and is_member(periods[at], other.band, one.player)

  // The cable is in the column before, and has no loose end in either band.
  is_branched(threaded, at, one)
  is_branched(threaded, at, other)
}

proof fn is_branched(columns: [Column], at: Size, stint: Stint) {
  require 0 < at < columns.size
  require are_joined(columns[at - 1].bundles, columns[at].bundles, columns[at].links)
  require has_cable(columns[at - 1].bundles, stint.player)
  require is_bundled(columns[at].bundles, stint.band, stint.player)
  claim has_branch(columns, at, stint)

  prove every from in columns[at - 1].bundles {
    every to in columns[at].bundles {
      if from.players.has(stint.player) and to.players.has(stint.player) {
        is_at(columns[at - 1].bundles, stint.player, from.place)
          and is_at(columns[at].bundles, stint.player, to.place)
          and any link in columns[at].links { link.player == stint.player and link.to == to.place }
      }
    }
  }
}

spec fn has_branch(posed: [Column], at: Int, stint: Stint) -> Bool {
  require 0 < at < posed.size

  any link in posed[at].links {
    link.player == stint.player
      and is_at(posed[at - 1].bundles, stint.player, link.from)
      and is_at(posed[at].bundles, stint.player, link.to)
      and link.to.name == stint.band
      and link.to.role == :band
  }
}

spec fn was_in(entered: [Stint], band: Text, player: Text, month: Month) -> Bool {
  any stint in entered {
    stint.band == band and stint.player == player and is_entered_for(stint, month)
  }
}

// `names` has everyone who was entered in the band for `last`, and nobody was from then to `month`.
spec fn is_last_lineup(
  entered: [Stint],
  band: Text,
  names: [Text],
  last: Month,
  month: Month,
) -> Bool {
  last < month
    and names.size > 0
    and are_distinct(names)
    and (every player: Text { names.has(player) == was_in(entered, band, player, last) })
    and every since in last + 1..month {
      every player: Text { not was_in(entered, band, player, since) }
    }
}

// A return in the story follows a silent month. It's a reunion just when more than half of those
// who were last entered in the band are entered in it again.
pub proof fn reunions_are_earned(
  entered: [Stint],
  periods: [Period],
  event: Event,
  names: [Text],
  last: Month,
) {
  require periods == lineups.history(entered, lineups.after_all_dates(entered))
  require story.events_in(entered).has(event)
  require event.kind is :reunion | :revival
  require is_last_lineup(entered, event.band, names, last, event.month)
  claim is_earned(entered, event, names, last)

  prove every at in 0..periods.size {
    every lineup in periods[at].lineups {
      if tells_return(event, periods, at, lineup) { is_earned(entered, event, names, last) }
    }
  } by {
    judges_by_stints(entered, periods, at, lineup, event, names, last)
  }
}

spec fn is_earned(entered: [Stint], event: Event, names: [Text], last: Month) -> Bool {
  back = names.count(player => was_in(entered, event.band, player, event.month))
  last < event.month - 1 and (event.kind == :reunion) == (2 * back > names.size)
}

proof fn judges_by_stints(
  entered: [Stint],
  periods: [Period],
  at: Size,
  lineup: Lineup,
  event: Event,
  names: [Text],
  last: Month,
) {
  require are_faithful(periods, entered) and are_unbroken(periods)
  require at < periods.size and periods[at].lineups.has(lineup)
  require tells_return(event, periods, at, lineup)
  require is_last_lineup(entered, event.band, names, last, event.month)
  claim is_earned(entered, event, names, last)

  band = event.band
  before = periods[..at].find_last_where(it => it.players_in(band) is not none) else return
  players = periods[before].players_in(band) else return
  lineups.periods_are_in_order(periods)
  has_those_entered(entered, periods[before], band, periods[before].last)
  has_those_entered(entered, periods[at], band, event.month)
  prove was_in(entered, band, players[0], periods[before].last)
  lineups.month_has_a_period(periods, last, at)
  prove was_in(entered, band, names[0], last)
  prove every since in before + 1..at {
    not periods[since].first <= last <= periods[since].last
  } by {
    if periods[since].first <= last <= periods[since].last {
      has_those_entered(entered, periods[since], band, last)
    }
  }

  // The lineup that the story compared with is the one that was last entered.
  prove last == periods[before].last
  prove before < at - 1 and last < event.month - 1
  same_names(players, names)
  prove players.count(player => lineup.players.has(player))
    == names.count(player => was_in(entered, band, player, event.month))
}

proof fn has_those_entered(entered: [Stint], period: Period, band: Text, month: Month) {
  require are_faithful([period], entered) and period.first <= month <= period.last
  claim match period.players_in(band) {
    some(players) => players.size > 0
      and are_distinct(players)
      and every player: Text { players.has(player) == was_in(entered, band, player, month) }
    none => every player: Text { not was_in(entered, band, player, month) }
  }
}

proof fn same_names(one: [Text], other: [Text]) {
  require are_distinct(one) and are_distinct(other)
  require every name: Text { one.has(name) == other.has(name) }
  claim is_permutation(one, other)
}

// A player's stays in a band are in order, each as long as it can be, and have just the months that
// were entered, up to the end of the history.
pub proof fn stays_are_as_entered(
  entered: [Stint],
  today: Month,
  periods: [Period],
  band: Text,
  player: Text,
  month: Month,
) {
  require periods == lineups.history(entered, today) and periods.size > 0

  spec stays = runs.stays_in(runs.runs_in(periods), band, player)
  claim are_in_order(stays)
  claim cover(stays, month)
    == (was_in(entered, band, player, month) and month <= periods[periods.size - 1].last)

  prove every period in periods {
    if period.first <= month <= period.last {
      is_member(period, band, player) == was_in(entered, band, player, month)
    }
  }

  prove cover(stays, month) == any period in periods {
    period.first <= month <= period.last and is_member(period, band, player)
  }

  lineups.periods_are_in_order(periods)
}

// In the history that the story is told from, a stay with no end reaches a month that no stay with
// an end does. So it's never mistaken for one that stopped.
pub proof fn open_stays_outlast_the_rest(
  entered: [Stint],
  end: Month,
  periods: [Period],
  band: Text,
  player: Text,
) {
  require end == lineups.after_all_dates(entered)
  require periods == lineups.history(entered, end) and periods.size > 0
  claim cover(runs.stays_in(runs.runs_in(periods), band, player), end) == any stint in entered {
    stint.band == band and stint.player == player and stint.to is none
  }

  stays_are_as_entered(entered, end, periods, band, player, end)
}

// `periods` are a narrowed chart's, and `month` is in its column `at`, which is under the ruler.
spec fn is_narrowed_column(
  whole: [Period],
  shown: [Text],
  years: Years,
  periods: [Period],
  at: Int,
  month: Month,
) -> Bool {
  are_unbroken(periods)
    and excerpt.are_true(periods, whole, shown, years)
    and (every period in periods { keeps_to_cables(period, whole, shown, years) })
    and 0 < at < periods.size
    and not periods[at].is_margin
    and periods[at].first <= month <= periods[at].last
}

// Whichever bands and years are shown, whatever is left out, and however the chart is posed.
pub proof fn narrowing_only_hides(
  entered: [Stint],
  today: Month,
  whole: [Period],
  shown: [Text],
  years: Years,
  periods: [Period],
  left_out: Gaps,
  posed: [Column],
  at: Size,
  month: Month,
  player: Text,
) {
  require whole == lineups.history(entered, today)
  require periods == excerpt.periods_of(whole, shown, years)
  require is_layout_of(posed, threading.thread(periods, is_narrowed: true, left_out: left_out))
  require at < periods.size and not periods[at].is_margin
  require periods[at].first <= month <= periods[at].last

  // A shown band has just those who were entered for it, and no other band has anyone.
  claim every band: Text {
    is_bundled(posed[at].bundles, band, player)
      == (shown.has(band) and was_in(entered, band, player, month))
  }

  // Someone who's dotted was in no band at all.
  claim if has_role(posed[at].bundles, player, :dotted) {
    every band: Text { not was_in(entered, band, player, month) }
  }

  // Someone who's hollow was in a hidden band.
  claim if has_role(posed[at].bundles, player, :hollow) {
    was_in_any(entered, shown, false, player, month)
  }

  // Someone in a shown and a hidden band has a link from their own cable into each.
  claim if was_in_any(entered, shown, true, player, month)
      and was_in_any(entered, shown, false, player, month) {
    has_role(posed[at].bundles, player, :hollow) and is_linked_everywhere(posed, at, player)
  }

  // So has someone in two shown bands.
  claim if lineups.is_in_two_bands(periods[at], player) { is_linked_everywhere(posed, at, player) }

  threaded = threading.thread(periods, is_narrowed: true, left_out: left_out)
  roles_are_kept(posed[at].bundles, threaded[at].bundles, player)
  column_is_as_entered(entered, whole, shown, years, periods, at, month, player)
  if has_role(threaded[at].bundles, player, :dotted) {
    is_between_ends(whole, shown, years, periods, at, month, player)
  }

  if lineups.is_forked(periods[at], player) { links_are_kept(posed, threaded, at, player) }
}

spec fn was_in_any(
  entered: [Stint],
  shown: [Text],
  is_shown: Bool,
  player: Text,
  month: Month,
) -> Bool {
  any stint in entered {
    shown.has(stint.band) == is_shown and stint.player == player and is_entered_for(stint, month)
  }
}

spec fn is_linked_everywhere(posed: [Column], at: Int, player: Text) -> Bool {
  0 < at < posed.size and every place: braid.Place {
    if is_at(posed[at].bundles, player, place) {
      any link in posed[at].links {
        link.player == player
          and link.to == place
          and is_at(posed[at - 1].bundles, player, link.from)
      }
    }
  }
}

proof fn roles_are_kept(after: [braid.Bundle], before: [braid.Bundle], player: Text) {
  require stacking.have_same_members(after, before)
  claim every role: braid.Role {
    has_role(after, player, role) == has_role(before, player, role)
  }
}

proof fn links_are_kept(posed: [Column], threaded: [Column], at: Size, player: Text) {
  require is_layout_of(posed, threaded) and 0 < at < posed.size
  require are_joined(threaded[at - 1].bundles, threaded[at].bundles, threaded[at].links)
  require has_cable(threaded[at - 1].bundles, player)
  claim is_linked_everywhere(posed, at, player)

  prove any bundle in threaded[at - 1].bundles {
    is_at(threaded[at - 1].bundles, player, bundle.place)
  }
}

proof fn column_is_as_entered(
  entered: [Stint],
  whole: [Period],
  shown: [Text],
  years: Years,
  periods: [Period],
  at: Size,
  month: Month,
  player: Text,
) {
  require are_faithful(whole, entered)
    and is_narrowed_column(whole, shown, years, periods, at, month)
  claim every band: Text {
    is_member(periods[at], band, player)
      == (shown.has(band) and was_in(entered, band, player, month))
  }

  spec is_hiding = was_in_any(entered, shown, false, player, month)
  spec is_drawn =
    has_begun(whole, shown, years, player, month) and goes_on(whole, shown, years, player, month)
  claim if periods[at].hollow.has(player) { is_hiding }
  claim if is_busy(periods[at], player) { was_playing(entered, player, month) }
  claim if is_hiding and is_drawn { periods[at].hollow.has(player) }
  claim if was_in_any(entered, shown, true, player, month) {
    is_drawn and lineups.is_playing(periods[at], player)
  }

  prove excerpt.is_true_in(month, periods[at], whole, shown, years)
}

proof fn is_between_ends(
  whole: [Period],
  shown: [Text],
  years: Years,
  periods: [Period],
  at: Size,
  month: Month,
  player: Text,
) {
  require is_narrowed_column(whole, shown, years, periods, at, month)
  require any earlier in 0..at { is_busy(periods[earlier], player) }
  require any later in at + 1..periods.size { is_busy(periods[later], player) }
  claim has_begun(whole, shown, years, player, month)
    and goes_on(whole, shown, years, player, month)

  lineups.periods_are_in_order(periods)
}

// A gap in the stints that were entered. `left` is the last month of one stay, and `back` is the
// first of the next.
spec fn is_between_stays(entered: [Stint], player: Text, left: Month, back: Month) -> Bool {
  was_playing(entered, player, left)
    and was_playing(entered, player, back)
    and every month in left + 1..back { not was_playing(entered, player, month) }
}

spec fn was_playing(entered: [Stint], player: Text, month: Month) -> Bool {
  any stint in entered { stint.player == player and is_entered_for(stint, month) }
}

// A month, and the column that it's in.
pub data Spot { at: Size, month: Month }

spec fn is_on(periods: [Period], spot: Spot) -> Bool {
  spot.at < periods.size and periods[spot.at].first <= spot.month <= periods[spot.at].last
}

// `now` is in one of the player's gaps, and the months on either side of that are on the chart.
spec fn is_in_gap(
  entered: [Stint],
  periods: [Period],
  player: Text,
  left: Spot,
  now: Spot,
  back: Spot,
) -> Bool {
  is_between_stays(entered, player, left.month, back.month)
    and left.month < now.month < back.month
    and is_on(periods, left)
    and is_on(periods, now)
    and is_on(periods, back)
}

// In a gap of more than 24 months there's no cable, unless it's the chosen player's. In any other,
// there's a dotted one.
spec fn is_drawn_as_asked(
  posed: [Column],
  periods: [Period],
  at: Int,
  player: Text,
  chosen: Text?,
  months: Int,
) -> Bool {
  0 <= at < posed.size
    and if months > 24 and chosen != player {
      has_at_most_a_stem(posed[at].bundles, periods, at, player)
    } else {
      has_role(posed[at].bundles, player, :dotted)
    }
}

pub proof fn just_long_gaps_are_left_out(
  entered: [Stint],
  today: Month,
  periods: [Period],
  chosen: Text?,
  posed: [Column],
  player: Text,
  left: Spot,
  now: Spot,
  back: Spot,
) {
  require periods == lineups.history(entered, today)
  require is_layout_of(
    posed,
    threading.thread(periods, left_out: gaps.long_gaps(periods, chosen: chosen)),
  )
  require is_in_gap(entered, periods, player, left, now, back)
  claim is_drawn_as_asked(posed, periods, now.at, player, chosen, back.month - left.month - 1)

  prove every at in 0..periods.size {
    every month in periods[at].first..=periods[at].last {
      is_busy(periods[at], player) == was_playing(entered, player, month)
    }
  } by {
    is_busy_as_entered(entered, periods[at], month, player)
  }

  gap_is_as_entered(entered, periods, player, left, now, back)
  threaded = threading.thread(periods, left_out: gaps.long_gaps(periods, chosen: chosen))
  roles_are_kept(posed[now.at].bundles, threaded[now.at].bundles, player)
}

proof fn is_busy_as_entered(entered: [Stint], period: Period, month: Month, player: Text) {
  require are_faithful([period], entered) and period.hollow.is_empty()
  require period.first <= month <= period.last
  claim is_busy(period, player) == was_playing(entered, player, month)
}

// The same holds of a narrowed chart, for each gap that lies between the ends of a cable.
pub proof fn just_long_gaps_are_left_out_when_narrowed(
  entered: [Stint],
  today: Month,
  whole: [Period],
  shown: [Text],
  years: Years,
  periods: [Period],
  chosen: Text?,
  posed: [Column],
  player: Text,
  left: Spot,
  now: Spot,
  back: Spot,
) {
  require whole == lineups.history(entered, today)
  require periods == excerpt.periods_of(whole, shown, years)
  require is_layout_of(
    posed,
    threading.thread(periods, is_narrowed: true, left_out: gaps.long_gaps(periods, chosen: chosen)),
  )
  require is_in_gap(entered, periods, player, left, now, back)
  require not periods[left.at].is_margin and is_busy(periods[left.at], player)
  require not periods[back.at].is_margin and is_busy(periods[back.at], player)
  claim is_drawn_as_asked(posed, periods, now.at, player, chosen, back.month - left.month - 1)

  prove every at in left.at..=back.at {
    every month in periods[at].first..=periods[at].last {
      if is_busy(periods[at], player) { was_playing(entered, player, month) }
    }
  } by {
    column_is_as_entered(entered, whole, shown, years, periods, at, month, player)
  }

  gap_is_as_entered(entered, periods, player, left, now, back)
  threaded =
    threading.thread(periods, is_narrowed: true, left_out: gaps.long_gaps(periods, chosen: chosen))
  roles_are_kept(posed[now.at].bundles, threaded[now.at].bundles, player)
}

// The columns have the same gap as the stints, and it's as long.
proof fn gap_is_as_entered(
  entered: [Stint],
  periods: [Period],
  player: Text,
  left: Spot,
  now: Spot,
  back: Spot,
) {
  require are_unbroken(periods) and is_in_gap(entered, periods, player, left, now, back)
  require is_busy(periods[left.at], player) and is_busy(periods[back.at], player)
  require every at in left.at..=back.at {
    every month in periods[at].first..=periods[at].last {
      if is_busy(periods[at], player) { was_playing(entered, player, month) }
    }
  }

  claim left.at < now.at < back.at and not is_busy(periods[now.at], player)
  claim is_in_long_gap(periods, player, now.at) == (back.month - left.month - 1 > 24)

  lineups.periods_are_in_order(periods)

  // A column is all in the gap or all out of it, so the gap starts and ends between columns.
  prove periods[left.at].last == left.month and periods[back.at].first == back.month
  prove is_gap(periods, player, left.at, back.at)
}

// This looks at no stint but the two players' own.
spec fn were_together(entered: [Stint], one: Text, other: Text, month: Month) -> Bool {
  any stint in entered {
    stint.player == one
      and is_entered_for(stint, month)
      and was_in(entered, stint.band, other, month)
  }
}

spec fn months_shared(entered: [Stint], one: Text, other: Text, from: Month, end: Int) -> Int {
  range_list(from, end).count(month => were_together(entered, one, other, month))
}

// Time together is the months, through this one, for which both were entered in one band.
pub proof fn time_together_is_as_entered(
  entered: [Stint],
  today: Month,
  periods: [Period],
  player: Text,
  mates: [Bandmate],
  mate: Bandmate,
) {
  require periods == lineups.history(entered, today) and today >= 0
  require mates == career.bandmates(periods, player, today) and mates.has(mate)
  claim mate.months == months_shared(entered, player, mate.name, 0, today + 1)

  periods_add_up(entered, today, periods, player, mate.name, periods.size)
  end = min(periods[periods.size - 1].last, today) + 1
  range_list_join(0, end, today + 1)
}

proof fn periods_add_up(
  entered: [Stint],
  today: Month,
  periods: [Period],
  one: Text,
  other: Text,
  count: Int,
) {
  require are_faithful(periods, entered) and are_unbroken(periods) and 0 < count <= periods.size
  require today >= 0 and periods[0].first >= 0
  require every month in 0..periods[0].first { not were_together(entered, one, other, month) }
  claim months_together(periods[..count], one, other, today)
    == months_shared(entered, one, other, 0, min(periods[count - 1].last, today) + 1)

  period = periods[count - 1]
  if count > 1 {
    periods_add_up(entered, today, periods, one, other, count - 1)
  }

  lineups.periods_are_in_order(periods)
  (from, end) = (min(period.first, today + 1), min(period.last, today) + 1)
  range_list_join(0, from, end)
  prove every month in from..end {
    were_together(entered, one, other, month) == career.share_a_band(period, one, other)
  }
}

// On any chart, a straight career has no break, and keeps to a shown band wherever there's one.
pub proof fn straight_careers_keep_to_bands(
  periods: [Period],
  is_narrowed: Bool,
  left_out: Gaps,
  threaded: [Column],
  arranged: [Column],
  player: Text,
  first_band: Text?,
  at: Size,
) {
  require threaded == threading.thread(periods, is_narrowed: is_narrowed, left_out: left_out)
  require (arranged == threaded or is_layout_of(arranged, threaded)) and at < arranged.size
  claim spine.is_right_at(
    at,
    Spine.through(arranged, player, first_band: first_band).places,
    arranged,
    player,
  )

  if is_layout_of(arranged, threaded) { layouts_stay_threaded(threaded, arranged, player) }
}

proof fn layouts_stay_threaded(threaded: [Column], arranged: [Column], player: Text) {
  require spine.is_threaded(threaded, player) and is_layout_of(arranged, threaded)
  claim spine.is_threaded(arranged, player)

  prove every at in 0..arranged.size {
    has_role(arranged[at].bundles, player, :band) == has_role(threaded[at].bundles, player, :band)
  }
}
