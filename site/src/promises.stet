// The page's rules, stated from the stints that were entered to the laid-out braid and the story.
// Each step has its own claims, and these show that nothing falls between them.
//
// In each rule, `require` says what it's about, and `claim` says what's proved. Any lines after
// those are only its proof. promise_terms.stet defines the terms, and promise_lemmas.stet has the
// longer steps.
//
// The rules that concern just one step are claimed there:
// - how cables are joined, in threading.stet, and that untangling keeps them so, in layout.stet
// - that every return is told, and who has moved, in story.stet and moves.stet
// - which bands and entries a narrowing shows, in narrowing.stet
// - names and tags on the chart, in labels.stet
// - removing and correcting, in scene.stet, and a file's notice, in spreadsheet.stet
import ./braid { Column, has_role, have_no_doubles, is_bundled }
import ./career { Bandmate }
import ./dates { Month }
import ./excerpt
import ./gaps { Gaps }
import ./idling { has_at_most_a_stem }
import ./layout { is_layout_of }
import ./lineups { Period, is_busy, is_entered_for, is_member }
import ./narrowing { Years }
import ./promise_lemmas {
  column_is_as_entered, gap_is_as_entered, is_between_ends, is_busy_as_entered, judges_by_stints,
  layouts_stay_threaded, links_are_kept, members_are_as_entered, periods_add_up, roles_are_kept,
}
import ./promise_terms {
  Spot, is_earned, is_in_gap, is_last_lineup, is_linked_everywhere, is_on_cable, months_shared,
  was_in, was_in_any, was_playing,
}
import ./runs { are_in_order, cover }
import ./spine { Spine }
import ./stints { Stint }
import ./story { Event, tells_return }
import ./threading

// A bundle contains exactly the members entered for that date, each once.
pub proof fn bundles_are_as_entered(
  entered: [Stint],
  today: Month,
  periods: [Period],
  left_out: Gaps,
  posed: [Column],
  at: Size,
  month: Month,
) {
  require periods == lineups.history(entered, today)
  require is_layout_of(posed, threading.thread(periods, left_out: left_out))
  require at < periods.size and periods[at].first <= month <= periods[at].last
  claim have_no_doubles(posed[at].bundles)
  claim every band: Text {
    every player: Text {
      is_bundled(posed[at].bundles, band, player) == was_in(entered, band, player, month)
    }
  }

  members_are_as_entered(entered, periods[at], month)
}

// Someone who's entered in two bands at once has a branch into each, from their own cable.
pub proof fn two_bands_fork(
  entered: [Stint],
  today: Month,
  periods: [Period],
  left_out: Gaps,
  posed: [Column],
  at: Size,
  month: Month,
  one: Stint,
  other: Stint,
) {
  require periods == lineups.history(entered, today)
  require is_layout_of(posed, threading.thread(periods, left_out: left_out))
  require at < periods.size and periods[at].first <= month <= periods[at].last
  require entered.has(one) and is_entered_for(one, month)
  require entered.has(other) and is_entered_for(other, month)
  require one.player == other.player and one.band != other.band
  claim is_bundled(posed[at].bundles, one.band, one.player)
    and is_bundled(posed[at].bundles, other.band, one.player)
    and is_linked_everywhere(posed, at, one.player)

  prove is_member(periods[at], one.band, one.player)
    and is_member(periods[at], other.band, one.player)

  links_are_kept(posed, threading.thread(periods, left_out: left_out), at, one.player)
}

// Untangling never changes membership, and nor does straightening a career after that. So each rule
// here that holds of any layout of the threaded braid holds in every pose.
pub proof fn layouts_add_up(threaded: [Column], arranged: [Column], straightened: [Column]) {
  require is_layout_of(arranged, threaded) and is_layout_of(straightened, arranged)
  claim is_layout_of(straightened, threaded)
}

// On any chart, a straight career has no break, and keeps to a shown band wherever there's one.
pub proof fn straight_careers_keep_to_bands(
  periods: [Period],
  is_narrowed: Bool,
  left_out: Gaps,
  threaded: [Column],
  arranged: [Column],
  player: Text,
  first_band: Text?,
  at: Size,
) {
  require threaded == threading.thread(periods, is_narrowed: is_narrowed, left_out: left_out)
  require (arranged == threaded or is_layout_of(arranged, threaded)) and at < arranged.size
  claim spine.is_right_at(
    at,
    Spine.through(arranged, player, first_band: first_band).places,
    arranged,
    player,
  )

  if is_layout_of(arranged, threaded) { layouts_stay_threaded(threaded, arranged, player) }
}

// A return in the story follows a silent month. It's a reunion just when more than half of those
// who were last entered in the band are entered in it again.
pub proof fn reunions_are_earned(
  entered: [Stint],
  periods: [Period],
  event: Event,
  names: [Text],
  last: Month,
) {
  require periods == lineups.history(entered, lineups.after_all_dates(entered))
  require story.events_in(entered).has(event)
  require event.kind is :reunion | :revival
  require is_last_lineup(entered, event.band, names, last, event.month)
  claim is_earned(entered, event, names, last)

  prove every at in 0..periods.size {
    every lineup in periods[at].lineups {
      if tells_return(event, periods, at, lineup) { is_earned(entered, event, names, last) }
    }
  } by {
    judges_by_stints(entered, periods, at, lineup, event, names, last)
  }
}

// A player's stays in a band are in order, each as long as it can be, and have just the months that
// were entered, up to the end of the history.
pub proof fn stays_are_as_entered(
  entered: [Stint],
  today: Month,
  periods: [Period],
  band: Text,
  player: Text,
  month: Month,
) {
  require periods == lineups.history(entered, today) and periods.size > 0

  spec stays = runs.stays_in(runs.runs_in(periods), band, player)
  claim are_in_order(stays)
  claim cover(stays, month)
    == (was_in(entered, band, player, month) and month <= periods[periods.size - 1].last)

  prove every period in periods {
    if period.first <= month <= period.last {
      is_member(period, band, player) == was_in(entered, band, player, month)
    }
  }

  prove cover(stays, month) == any period in periods {
    period.first <= month <= period.last and is_member(period, band, player)
  }

  lineups.periods_are_in_order(periods)
}

// In the history that the story is told from, a stay with no end reaches a month that no stay with
// an end does. So it's never mistaken for one that stopped.
pub proof fn open_stays_outlast_the_rest(
  entered: [Stint],
  end: Month,
  periods: [Period],
  band: Text,
  player: Text,
) {
  require end == lineups.after_all_dates(entered)
  require periods == lineups.history(entered, end) and periods.size > 0
  claim cover(runs.stays_in(runs.runs_in(periods), band, player), end) == any stint in entered {
    stint.band == band and stint.player == player and stint.to is none
  }

  stays_are_as_entered(entered, end, periods, band, player, end)
}

// Narrowing only hides, whichever bands and years are shown, whatever is left out, and however the
// chart is posed.
pub proof fn narrowing_only_hides(
  entered: [Stint],
  today: Month,
  whole: [Period],
  shown: [Text],
  years: Years,
  periods: [Period],
  left_out: Gaps,
  posed: [Column],
  at: Size,
  month: Month,
  player: Text,
) {
  require whole == lineups.history(entered, today)
  require periods == excerpt.periods_of(whole, shown, years)
  require is_layout_of(posed, threading.thread(periods, is_narrowed: true, left_out: left_out))
  require at < periods.size and not periods[at].is_margin
  require periods[at].first <= month <= periods[at].last

  // A shown band has just those who were entered for it, and no other band has anyone.
  claim every band: Text {
    is_bundled(posed[at].bundles, band, player)
      == (shown.has(band) and was_in(entered, band, player, month))
  }

  // Someone who's dotted was in no band at all.
  claim if has_role(posed[at].bundles, player, :dotted) {
    every band: Text { not was_in(entered, band, player, month) }
  }

  // Someone who's hollow was in a hidden band.
  claim if has_role(posed[at].bundles, player, :hollow) {
    was_in_any(entered, shown, false, player, month)
  }

  // Someone in a shown and a hidden band has a link from their own cable into each.
  claim if was_in_any(entered, shown, true, player, month)
      and was_in_any(entered, shown, false, player, month) {
    has_role(posed[at].bundles, player, :hollow) and is_linked_everywhere(posed, at, player)
  }

  // So has someone in two shown bands.
  claim if lineups.is_in_two_bands(periods[at], player) { is_linked_everywhere(posed, at, player) }

  threaded = threading.thread(periods, is_narrowed: true, left_out: left_out)
  roles_are_kept(posed[at].bundles, threaded[at].bundles, player)
  column_is_as_entered(entered, whole, shown, years, periods, at, month, player)
  if has_role(threaded[at].bundles, player, :dotted) {
    is_between_ends(whole, shown, years, periods, at, month, player)
  }

  if lineups.is_forked(periods[at], player) { links_are_kept(posed, threaded, at, player) }
}

// In a gap of more than 24 months there's no cable, unless it's the chosen player's. In any other,
// there's a dotted one. On a narrowed chart, that's for each gap between the ends of a cable.
pub proof fn just_long_gaps_are_left_out(
  entered: [Stint],
  today: Month,
  whole: [Period],
  is_narrowed: Bool,
  shown: [Text],
  years: Years,
  periods: [Period],
  chosen: Text?,
  left_out: Gaps,
  posed: [Column],
  player: Text,
  left: Spot,
  now: Spot,
  back: Spot,
) {
  require whole == lineups.history(entered, today)
  require if is_narrowed {
    periods == excerpt.periods_of(whole, shown, years)
  } else {
    periods == whole
  }

  require left_out == gaps.long_gaps(periods, chosen: chosen)
  require is_layout_of(posed, threading.thread(periods, is_narrowed, left_out))
  require is_in_gap(entered, periods, player, left, now, back)
  require if is_narrowed {
    is_on_cable(periods, left, player) and is_on_cable(periods, back, player)
  }

  claim now.at < posed.size
    and if back.month - left.month - 1 > 24 and chosen != player {
      has_at_most_a_stem(posed[now.at].bundles, periods, now.at, player)
    } else {
      has_role(posed[now.at].bundles, player, :dotted)
    }

  prove every at in left.at..=back.at {
    every month in periods[at].first..=periods[at].last {
      if is_busy(periods[at], player) { was_playing(entered, player, month) }
    }
  } by {
    if is_narrowed {
      column_is_as_entered(entered, whole, shown, years, periods, at, month, player)
    } else {
      is_busy_as_entered(entered, periods[at], month, player)
    }
  }

  gap_is_as_entered(entered, periods, player, left, now, back)
  threaded = threading.thread(periods, is_narrowed, left_out)
  roles_are_kept(posed[now.at].bundles, threaded[now.at].bundles, player)
}

// Time together is the months, through this one, for which both were entered in one band.
pub proof fn time_together_is_as_entered(
  entered: [Stint],
  today: Month,
  periods: [Period],
  player: Text,
  mates: [Bandmate],
  mate: Bandmate,
) {
  require periods == lineups.history(entered, today) and today >= 0
  require mates == career.bandmates(periods, player, today) and mates.has(mate)
  claim mate.months == months_shared(entered, player, mate.name, 0, today + 1)

  periods_add_up(entered, today, periods, player, mate.name, periods.size)
  end = min(periods[periods.size - 1].last, today) + 1
  range_list_join(0, end, today + 1)
}
