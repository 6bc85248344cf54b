// Recognizes a scene's turning points, from nothing but who was in which band.
import ./comebacks { Comeback, has_most_back, has_stopped }
import ./dates { Month }
import ./lineups { Lineup, Period }
import ./moves
import ./runs { Run, are_sound, has_run, has_stay, is_staying }
import ./stints { Stint }
import ./words { listed }

pub table Kind | label: Str {
  split        | "Split"
  breakaway    | "Breakaway"
  merger       | "Merger"
  reunion      | "Reunion"
  revival      | "Revival"
}

// A split happens in its band's last month, and the others in their band's first. `other_bands` are
// those that the text names besides.
pub data Event { kind: Kind, band: Text, month: Month, text: Text, other_bands: List<Text> = [] }

// `stayed_to_end` is true if the old band stopped when this player left it.
data Mover { player: Text, stayed_to_end: Bool }

// The players who went from one band to found another.
data Handover { from: Text, to: Text, players: List<Text> }

spec fn is_return(event: Event) -> Bool { event.kind is :reunion | :revival }

// The event says that this lineup returned, when it did, and under the name that it has earned.
pub spec fn tells_return(event: Event, periods: [Period], at: Int, lineup: Lineup) -> Bool {
  require 0 <= at < periods.size

  has_stopped(periods, at, lineup.band)
    and event.band == lineup.band
    and event.month == periods[at].first
    and event.kind == if has_most_back(periods, at, lineup) { :reunion } else { :revival }
}

// Every return is told, just once, and nothing else is called a reunion or a revival.
pub spec fn tell_the_returns(events: [Event], periods: [Period]) -> Bool {
  has_no_others = every event in events {
    if is_return(event) {
      any at in 0..periods.size {
        any lineup in periods[at].lineups { tells_return(event, periods, at, lineup) }
      }
    }
  }

  has_all = every at in 0..periods.size {
    every lineup in periods[at].lineups {
      if has_stopped(periods, at, lineup.band) {
        any event in events { tells_return(event, periods, at, lineup) }
      }
    }
  }

  has_no_others and has_all and events.count(is_return) == returns_before(periods, periods.size)
}

spec fn returns_before(periods: [Period], end: Int) -> Int {
  require 0 <= end <= periods.size

  if end == 0 { return 0 }
  returns_before(periods, end - 1)
    + periods[end - 1].lineups.count(lineup => has_stopped(periods, end - 1, lineup.band))
}

// The story looks past the last date, and not just to today, so that a stay with no end outlasts
// every stay that has one.
pub fn events_in(entered: [Stint]) -> List<Event> {
  claim tell_the_returns(result, lineups.history(entered, lineups.after_all_dates(entered)))
  claim every i in 1..result.size { result[i - 1].month <= result[i].month }

  events_during(lineups.history(entered, lineups.after_all_dates(entered)))
}

fn events_during(periods: [Period]) -> List<Event> {
  claim tell_the_returns(result, periods)
  claim every i in 1..result.size { result[i - 1].month <= result[i].month }

  events = handovers_among(runs.runs_in(periods)) + returns_in(periods)
  events.sorted_by(event => event.month)
}

// The splits, mergers and breakaways.
fn handovers_among(all: [Run]) -> List<Event> {
  claim every event in result { not is_return(event) }

  all.filter_map(run => split_of(run, all))
    + all.filter_map(run => merger_into(run, all))
    + all.flat_map(child => all.filter_map(parent => breakaway(parent, child, all)))
}

// The founders of a new band who left `parent` for it.
fn movers(parent: Run, child: Run, all: [Run]) -> List<Mover> {
  claim if are_sound(all) and all.has(parent) and all.has(child) {
    every mover in result { has_moved(mover, parent, child, all) }
  }

  claim every player, own in child.stays {
    is_founder = child.is_debut and own.size > 0 and own[0].from == child.span.from
    result.any(mover => mover.player == player)
      == (is_founder
        and parent.stays.get(player) is some(former)
        and moves.stay_left(runs.stays_in(all, parent.band, player), own[0]) is some(left)
        and former.has(left))
  }

  if not child.is_debut { return [] }
  child.stays.keys().filter_map(player => as_mover(player, parent, child, all))
}

// Nobody is said to have left a band that they went on playing in, or to have founded one that they
// only joined.
spec fn has_moved(mover: Mover, parent: Run, child: Run, all: [Run]) -> Bool {
  is_founder = has_stay(all, child.band, mover.player, child.span.from) and every month: Month {
    month >= child.span.from or not has_run(all, child.band, month)
  }

  is_founder and any left: Month { is_leaving(mover, parent, child, all, left) }
}

spec fn is_leaving(mover: Mover, parent: Run, child: Run, all: [Run], left: Month) -> Bool {
  child.span.from - 12 <= left <= child.span.from + 12
    and is_staying(parent, mover.player, left)
    and not has_stay(all, parent.band, mover.player, left + 1)
    and mover.stayed_to_end == (not has_run(all, parent.band, left + 1))
    and every month in child.span.from..=left + 1 { is_staying(child, mover.player, month) }
}

fn as_mover(player: Text, parent: Run, child: Run, all: [Run]) -> Mover? {
  require child.stays.has(player)
  spec is_known = are_sound(all) and all.has(parent) and all.has(child) and child.is_debut
  claim if is_known and result is some(mover) { has_moved(mover, parent, child, all) }

  begun = child.stays[player][0]
  if begun.from != child.span.from or not parent.stays.has(player) { return none }

  // If the old band stopped and came back, the stay that they left may be in another of its runs.
  left = try moves.stay_left(runs.stays_in(all, parent.band, player), begun)
  if not parent.stays[player].has(left) { return none }
  mover = Mover { player, stayed_to_end: left.to == parent.span.to }
  prove if is_known { is_leaving(mover, parent, child, all, left.to) }
  mover
}

// Those of the movers who had stayed until the old band ended.
fn inheritance(parent: Run, child: Run, all: [Run]) -> Handover? {
  players = movers(parent, child, all).filter(it => it.stayed_to_end).map(it => it.player)
  if players.is_empty() { none } else { Handover { from: parent.band, to: child.band, players } }
}

// One player who's in two bands makes neither a split nor a merger. It takes two parties, each of
// which has someone that the other lacks. Two runs of one band aren't two parties.
fn has_two_parties(handovers: [Handover]) -> Bool {
  handovers.any(one => handovers.any(other => {
    (one.from, one.to) != (other.from, other.to) and has_own(one, other) and has_own(other, one)
  }))
}

fn has_own(one: Handover, other: Handover) -> Bool {
  one.players.any(player => not other.players.has(player))
}

fn split_of(parent: Run, all: [Run]) -> Event? {
  claim if result is some(event) { event.kind == :split }

  heirs = all.filter_map(child => inheritance(parent, child, all))
  if not has_two_parties(heirs) { return none }
  parts = listed(heirs.map(heir => "{heir.to} ({heir.players.join(", ")})"))
  text = "{parent.band} split into {parts}."
  other_bands = heirs.map(heir => heir.to)
  Event { kind: :split, band: parent.band, month: parent.span.to, text, other_bands }
}

// A band has merged only if at least half of its last lineup came along.
fn merger_into(child: Run, all: [Run]) -> Event? {
  claim if result is some(event) { event.kind == :merger }

  sources = all.filter_map(parent => {
    source = try inheritance(parent, child, all)
    if source.players.size * 2 >= parent.last_lineup().size { some(source) } else { none }
  })

  if not has_two_parties(sources) { return none }
  parts = listed(sources.map(source => "{source.from} ({source.players.join(", ")})"))
  text = "{parts} merged into {child.band}."
  other_bands = sources.map(source => source.from)
  Event { kind: :merger, band: child.band, month: child.span.from, text, other_bands }
}

// A split in which the old band goes on without those who left.
fn breakaway(parent: Run, child: Run, all: [Run]) -> Event? {
  claim if result is some(event) { event.kind == :breakaway }

  leavers = movers(parent, child, all).filter(it => not it.stayed_to_end).map(it => it.player)
  if leavers.size < 2 { return none }
  text = "{listed(leavers)} broke away from {parent.band} to form {child.band}."
  Event {
    kind: :breakaway,
    band: child.band,
    month: child.span.from,
    text,
    other_bands: [parent.band],
  }
}

fn returns_in(periods: [Period]) -> List<Event> {
  claim tell_the_returns(result, periods)

  var events = List<Event>()
  for at in 0..periods.size {
    invariant events.count(is_return) == returns_before(periods, at)
    invariant every event in events {
      any done in 0..at {
        any lineup in periods[done].lineups { tells_return(event, periods, done, lineup) }
      }
    }

    events += returns_at(periods, at)
  }

  events
}

fn returns_at(periods: [Period], at: Size) -> List<Event> {
  require at < periods.size
  spec playing = periods[at].lineups
  claim result.count(is_return) == playing.count(lineup => has_stopped(periods, at, lineup.band))
  claim every event in result {
    any lineup in playing { tells_return(event, periods, at, lineup) }
  }

  claim every lineup in playing {
    if has_stopped(periods, at, lineup.band) {
      any event in result { tells_return(event, periods, at, lineup) }
    }
  }

  var events = List<Event>()
  for lineup in periods[at].lineups {
    found = comebacks.comeback(periods, at, lineup) else continue
    events.push(return_event(found, lineup.band, periods[at].first))
  }

  events
}

fn return_event(found: Comeback, band: Str, month: Month) -> Event {
  claim result.kind == if found.is_reunion { :reunion } else { :revival }
  claim result.band == band and result.month == month

  count = "{found.returning.size} of the last {found.last_lineup.size}"
  if found.is_reunion {
    text = "{band} reunited with {count}: {listed(found.returning)}."
    Event { kind: :reunion, band, month, text }
  } else {
    Event { kind: :revival, band, month, text: "{band} returned in name, with {count}." }
  }
}
