// SPEC.md's rules, stated from the stints that were entered to the braid that's laid out. Each step
// has its own claims, and these show that nothing falls between them.
import ./braid { Column, are_joined, has_cable, have_no_doubles, is_at, is_bundled }
import ./dates { Month }
import ./layout { is_layout_of }
import ./lineups { Period, is_entered_for, is_in_two_bands, is_member }
import ./stints { Stint }

// A career is straightened in a braid that's already arranged, so this makes both poses a layout of
// the braid as it was threaded.
pub proof fn layouts_add_up(threaded: [Column], arranged: [Column], straightened: [Column]) {
  require is_layout_of(arranged, threaded) and is_layout_of(straightened, arranged)
  claim is_layout_of(straightened, threaded)
}

pub proof fn bundles_are_as_entered(
  entered: [Stint],
  today: Month,
  periods: [Period],
  posed: [Column],
  at: Size,
  month: Month,
) {
  require periods == lineups.history(entered, today) and is_layout_of(posed, braid.thread(periods))
  require at < periods.size and periods[at].first <= month <= periods[at].last
  claim have_no_doubles(posed[at].bundles)
  claim every band: Text {
    every player: Text {
      is_bundled(posed[at].bundles, band, player) == any stint in entered {
        stint.band == band and stint.player == player and is_entered_for(stint, month)
      }
    }
  }
}

// Someone who's entered in two bands at once has a branch into each, from their own cable.
pub proof fn two_bands_fork(
  entered: [Stint],
  today: Month,
  periods: [Period],
  posed: [Column],
  at: Size,
  month: Month,
  one: Stint,
  other: Stint,
) {
  require periods == lineups.history(entered, today) and is_layout_of(posed, braid.thread(periods))
  require at < periods.size and periods[at].first <= month <= periods[at].last
  require entered.has(one) and is_entered_for(one, month)
  require entered.has(other) and is_entered_for(other, month)
  require one.player == other.player and one.band != other.band
  claim at > 0 and has_branch(posed, at, one) and has_branch(posed, at, other)

  threaded = braid.thread(periods)
  prove is_member(periods[at], one.band, one.player)
    and is_member(periods[at], other.band, one.player)
  prove is_in_two_bands(periods[at], one.player)
  prove at > 0
  prove has_cable(threaded[at - 1].bundles, one.player)
  is_branched(threaded, at, one)
  is_branched(threaded, at, other)
  keeps_branch(threaded, posed, at, one)
  keeps_branch(threaded, posed, at, other)
}

proof fn is_branched(columns: [Column], at: Size, stint: Stint) {
  require 0 < at < columns.size
  require are_joined(columns[at - 1].bundles, columns[at].bundles, columns[at].links)
  require has_cable(columns[at - 1].bundles, stint.player)
  require is_bundled(columns[at].bundles, stint.band, stint.player)
  claim has_branch(columns, at, stint)

  prove every from in columns[at - 1].bundles {
    every to in columns[at].bundles {
      if from.players.has(stint.player) and to.players.has(stint.player) {
        is_at(columns[at - 1].bundles, stint.player, from.place)
          and is_at(columns[at].bundles, stint.player, to.place)
          and any link in columns[at].links { link.player == stint.player and link.to == to.place }
      }
    }
  }
}

proof fn keeps_branch(threaded: [Column], posed: [Column], at: Size, stint: Stint) {
  require is_layout_of(posed, threaded) and 0 < at < posed.size and has_branch(threaded, at, stint)
  claim has_branch(posed, at, stint)
}

spec fn has_branch(posed: [Column], at: Int, stint: Stint) -> Bool {
  require 0 < at < posed.size

  any link in posed[at].links {
    link.player == stint.player
      and is_at(posed[at - 1].bundles, stint.player, link.from)
      and is_at(posed[at].bundles, stint.player, link.to)
      and link.to.band == stint.band
      and not link.to.is_offstage
  }
}
