// Recognizes a scene's turning points, from nothing but who was in which band.
import ./comebacks { Comeback }
import ./dates { Month }
import ./lineups { Period }
import ./moves
import ./runs { Run }
import ./words { listed }

pub table Kind | label: Str {
  split        | "Split"
  breakaway    | "Breakaway"
  merger       | "Merger"
  reunion      | "Reunion"
  revival      | "Revival"
}

// A split happens in its band's last month, and the others in their band's first.
pub data Event { kind: Kind, band: Text, month: Month, text: Text }

// `stayed_to_end` is true if the old band stopped when this player left it.
data Mover { player: Text, stayed_to_end: Bool }

// The players who went from one band to found another.
data Handover { from: Text, to: Text, players: List<Text> }

pub fn events_in(periods: [Period]) -> List<Event> {
  all = runs.runs_in(periods)
  var events = all.filter_map(run => split_of(run, all))
  events += all.filter_map(run => merger_into(run, all))
  events += all.flat_map(child => all.filter_map(parent => breakaway(parent, child, all)))
  events += returns_in(periods)
  events.sorted_by(event => event.month)
}

// The founders of a new band who left `parent` for it.
fn movers(parent: Run, child: Run, all: [Run]) -> List<Mover> {
  if not child.is_debut { return [] }
  child.stays.keys().filter_map(player => {
    begun = child.stays[player][0]
    if begun.from != child.span.from or not parent.stays.has(player) { return none }

    // If the old band stopped and came back, the stay that they left may be in another of its runs.
    left = try moves.stay_left(runs.stays_in(all, parent.band, player), begun)
    if not parent.stays[player].has(left) { return none }
    some(Mover { player, stayed_to_end: left.to == parent.span.to })
  })
}

// Those of the movers who had stayed until the old band ended.
fn inheritance(parent: Run, child: Run, all: [Run]) -> Handover? {
  players = movers(parent, child, all).filter(it => it.stayed_to_end).map(it => it.player)
  if players.is_empty() { none } else { Handover { from: parent.band, to: child.band, players } }
}

// One player who's in two bands makes neither a split nor a merger. It takes two parties, each of
// which has someone that the other lacks. Two runs of one band aren't two parties.
fn has_two_parties(handovers: [Handover]) -> Bool {
  handovers.any(one => handovers.any(other => {
    (one.from, one.to) != (other.from, other.to) and has_own(one, other) and has_own(other, one)
  }))
}

fn has_own(one: Handover, other: Handover) -> Bool {
  one.players.any(player => not other.players.has(player))
}

fn split_of(parent: Run, all: [Run]) -> Event? {
  heirs = all.filter_map(child => inheritance(parent, child, all))
  if not has_two_parties(heirs) { return none }
  parts = listed(heirs.map(heir => "{heir.to} ({heir.players.join(", ")})"))
  text = "{parent.band} split into {parts}."
  Event { kind: :split, band: parent.band, month: parent.span.to, text }
}

// A band has merged only if at least half of its last lineup came along.
fn merger_into(child: Run, all: [Run]) -> Event? {
  sources = all.filter_map(parent => {
    source = try inheritance(parent, child, all)
    if source.players.size * 2 >= parent.last_lineup().size { some(source) } else { none }
  })

  if not has_two_parties(sources) { return none }
  parts = listed(sources.map(source => "{source.from} ({source.players.join(", ")})"))
  text = "{parts} merged into {child.band}."
  Event { kind: :merger, band: child.band, month: child.span.from, text }
}

// A split in which the old band goes on without those who left.
fn breakaway(parent: Run, child: Run, all: [Run]) -> Event? {
  leavers = movers(parent, child, all).filter(it => not it.stayed_to_end).map(it => it.player)
  if leavers.size < 2 { return none }
  text = "{listed(leavers)} broke away from {parent.band} to form {child.band}."
  Event { kind: :breakaway, band: child.band, month: child.span.from, text }
}

fn returns_in(periods: [Period]) -> List<Event> {
  var events = List<Event>()
  for at, period in periods {
    for lineup in period.lineups {
      found = comebacks.comeback(periods, at, lineup) else continue
      events.push(return_event(found, lineup.band, period.first))
    }
  }

  events
}

fn return_event(found: Comeback, band: Str, month: Month) -> Event {
  claim (result.kind == :reunion) == found.is_reunion

  count = "{found.returning.size} of the last {found.last_lineup.size}"
  if found.is_reunion {
    text = "{band} reunited with {count}: {listed(found.returning)}."
    Event { kind: :reunion, band, month, text }
  } else {
    Event { kind: :revival, band, month, text: "{band} returned in name, with {count}." }
  }
}
