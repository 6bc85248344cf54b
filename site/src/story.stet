// Recognizes a scene's turning points, from nothing but who was in which band.
import ./comebacks { Comeback }
import ./dates { Month }
import ./lineups { Period }
import ./runs { Run }
import ./words { listed }

// Leaving one band and founding another are one move if they're at most this many months apart.
// They may overlap by as much, since "until 1984" and "from 1984" both take in that whole year.
const move_window = 12

pub table Kind | label: Str {
  split        | "Split"
  breakaway    | "Breakaway"
  merger       | "Merger"
  reunion      | "Reunion"
  revival      | "Revival"
}

// A split happens in its band's last month, and the others in their band's first.
pub data Event { kind: Kind, band: Text, month: Month, text: Text }

// The players who went from one band to found another.
data Handover { from: Text, to: Text, players: List<Text> }

pub fn events_in(periods: [Period]) -> List<Event> {
  all = runs.runs_in(periods)
  var events = all.filter_map(run => split_of(run, all))
  events += all.filter_map(run => merger_into(run, all))
  events += all.flat_map(child => all.filter_map(parent => breakaway(parent, child)))
  events += returns_in(periods)
  events.sorted_by(event => event.month)
}

// The founders of a new band who left `parent` for it. A side project doesn't count, since its
// players have to outlast their time in the old band.
fn movers(parent: Run, child: Run) -> List<Text> {
  if not child.is_debut { return [] }
  child.members.keys().filter(player => {
    before = parent.members.get(player) else return false
    after = child.members[player]
    is_later = before.from < after.from and before.to < after.to
    after.from == child.span.from and is_later and (after.from - before.to).abs() <= move_window
  })
}

// Those of the movers who had stayed until the old band ended.
fn inheritance(parent: Run, child: Run) -> Handover? {
  players = movers(parent, child).filter(player => parent.last_lineup().has(player))
  if players.is_empty() { none } else { Handover { from: parent.band, to: child.band, players } }
}

// One player who's in two bands makes neither a split nor a merger. It takes two parties, each of
// which has someone that the other lacks.
fn has_two_parties(handovers: [Handover]) -> Bool {
  handovers.any(one => handovers.any(other => has_own(one, other) and has_own(other, one)))
}

fn has_own(one: Handover, other: Handover) -> Bool {
  one.players.any(player => not other.players.has(player))
}

fn split_of(parent: Run, all: [Run]) -> Event? {
  heirs = all.filter_map(child => inheritance(parent, child))
  if not has_two_parties(heirs) { return none }
  parts = listed(heirs.map(heir => "{heir.to} ({heir.players.join(", ")})"))
  text = "{parent.band} split into {parts}."
  Event { kind: :split, band: parent.band, month: parent.span.to, text }
}

// A band has merged only if at least half of its last lineup came along.
fn merger_into(child: Run, all: [Run]) -> Event? {
  sources = all.filter_map(parent => {
    source = try inheritance(parent, child)
    if source.players.size * 2 >= parent.last_lineup().size { some(source) } else { none }
  })

  if not has_two_parties(sources) { return none }
  parts = listed(sources.map(source => "{source.from} ({source.players.join(", ")})"))
  text = "{parts} merged into {child.band}."
  Event { kind: :merger, band: child.band, month: child.span.from, text }
}

// A split in which the old band goes on without those who left.
fn breakaway(parent: Run, child: Run) -> Event? {
  leavers = movers(parent, child).filter(player => not parent.last_lineup().has(player))
  if leavers.size < 2 { return none }
  text = "{listed(leavers)} broke away from {parent.band} to form {child.band}."
  Event { kind: :breakaway, band: child.band, month: child.span.from, text }
}

fn returns_in(periods: [Period]) -> List<Event> {
  var events = List<Event>()
  for at, period in periods {
    for lineup in period.lineups {
      found = comebacks.comeback(periods, at, lineup) else continue
      events.push(return_event(found, lineup.band, period.first))
    }
  }

  events
}

fn return_event(found: Comeback, band: Str, month: Month) -> Event {
  claim (result.kind == :reunion) == found.is_reunion

  count = "{found.returning.size} of the last {found.last_lineup.size}"
  if found.is_reunion {
    text = "{band} reunited with {count}: {listed(found.returning)}."
    Event { kind: :reunion, band, month, text }
  } else {
    Event { kind: :revival, band, month, text: "{band} returned in name, with {count}." }
  }
}
