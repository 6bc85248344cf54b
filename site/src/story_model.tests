// Compares the story with README.md's rules, worked out slowly from the stints, a month at a time.
import random
import ./dates { Month, When }
import ./lineups
import ./shorthand { month }
import ./stints { Stint }
import ./story { Kind }

const players: List<Text> = ["Ann", "Bo", "Cy", "Di", "Ed"]
const bands: List<Text> = ["Auks", "Gulls", "Skuas", "Terns"]

// `names` has each band and player that the story's sentence mentions, sorted.
data Turn { month: Month, kind: Kind, band: Text, names: List<Text> }

// Those who went from one band to found another. `stop` is when the old band next fell silent.
data Party { from: Text, to: Text, stop: Month, stayed_to_end: Bool, players: List<Text> }

test "splits, mergers and breakaways follow the rules" (seed: u32) {
  entered = restless_scene(seed, month("1980"))
  expect told(entered) == modeled(entered)
}

test "what's entered for later years changes nothing that was told before" (seed: u32, cut: u8) {
  entered = restless_scene(seed, month("1980"))
  later = month("1982") + cut % 60

  // A turning point rests on whether stays and bands went on past the twelve months after it.
  settled = told(entered).filter(it => it.month < later - 14)
  with_later = told(entered + restless_scene(Int(seed) + 1, later))
  expect with_later.filter(it => it.month < later - 14) == settled
}

// A few people keep leaving and rejoining a few bands, often together, while Ed keeps some of those
// going. Dates fall on or beside a half year, so that stints touch, and gaps come to just under and
// just over twelve months.
fn restless_scene(seed: Int, start: Month) -> List<Stint> {
  var rng = random.new(seed), entered = List<Stint>()
  for band in bands {
    var half_year = start + 6 * rng.below(6)
    if rng.below(2) == 0 {
      entered.push(stint("Ed", band, half_year, 6 * rng.below(20) + 6))
    }

    for _ in 0..1 + rng.below(3) {
      (from, months) = (half_year + rng.below(4) / 3, 6 * rng.below(3) + 6 + rng.below(4) / 3)
      for player in rng.sample(players[..4], 1 + rng.below(3)) {
        entered.push(stint(player, band, from, months))
      }

      half_year += 6 * rng.below(5)
    }
  }

  entered
}

fn stint(player: Str, band: Str, from: Month, months: Int) -> Stint {
  Stint { player, band, instrument: :guitar, from: when(from), to: when(from + months - 1) }
}

fn when(date: Month) -> When { When { year: date / 12, month: date % 12 + 1 } }

fn told(entered: [Stint]) -> List<Turn> {
  events = story.events_in(lineups.history(entered, month("2000")))
  turns = events.filter(it => it.kind is :split | :merger | :breakaway).map(event => {
    names = (bands + players).flat_map(name => {
      List.filled(event.text.split_text(name).list().size - 1, name)
    })

    Turn { month: event.month, kind: event.kind, band: event.band, names: names.sorted() }
  })

  in_order(turns)
}

fn in_order(turns: [Turn]) -> List<Turn> {
  turns.sorted_by(it => (it.month, Int(it.kind), it.band, it.names))
}

fn modeled(entered: [Stint]) -> List<Turn> {
  parties = parties_in(entered)
  var turns = List<Turn>()
  for party in parties.filter(it => not it.stayed_to_end and it.players.size >= 2) {
    names = (party.players + [party.from, party.to]).sorted()
    turns.push(Turn { month: founding(entered, party.to), kind: :breakaway, band: party.to, names })
  }

  heirs = parties.filter(it => it.stayed_to_end)
  for (band, stop) in Set.of(heirs.map(it => (it.from, it.stop))) {
    parts = heirs.filter(it => it.from == band and it.stop == stop)
    if not has_two_sides(parts) { continue }
    names = (parts.flat_map(it => it.players + [it.to]) + [band]).sorted()
    turns.push(Turn { month: stop, kind: :split, band, names })
  }

  for band in bands {
    parts = heirs.filter(it => {
      last_size = players.count(player => is_in(entered, player, it.from, it.stop))
      it.to == band and 2 * it.players.size >= last_size
    })

    if not has_two_sides(parts) { continue }
    names = (parts.flat_map(it => it.players + [it.from]) + [band]).sorted()
    turns.push(Turn { month: founding(entered, band), kind: :merger, band, names })
  }

  in_order(turns)
}

// Two of the parties differ in their bands, and neither is just some of the other.
fn has_two_sides(parties: [Party]) -> Bool {
  parties.any(one => parties.any(other => {
    everyone = Set.of(one.players + other.players)
    Set.of([one.from, one.to, other.from, other.to]).size > 2
      and everyone.size > max(one.players.size, other.players.size)
  }))
}

fn parties_in(entered: [Stint]) -> List<Party> {
  var parties = Map<(Text, Text, Month, Bool), List<Text>>()
  for to in bands.filter(band => entered.any(it => it.band == band)) {
    for from in bands {
      for player in players {
        left = month_of_leaving(entered, player, from, to) else continue
        var stop = left
        while players.any(anyone => is_in(entered, anyone, from, stop + 1)) { stop += 1 }
        parties.get_or_insert((from, to, stop, stop == left), []).push(player)
      }
    }
  }

  parties.map(((from, to, stop, stayed_to_end), movers) => {
    Party { from, to, stop, stayed_to_end, players: movers }
  })
}

// The player's last month in `from` before they moved to found `to`, if that's what they did.
fn month_of_leaving(entered: [Stint], player: Str, from: Str, to: Str) -> Month? {
  founded = founding(entered, to)
  earlier = entered.filter(it => it.player == player and it.band == from)
  var left = try earlier.map(it => it.from.first_month()).filter(it => it < founded).max()
  while is_in(entered, player, from, left + 1) { left += 1 }
  if left < founded - 12 or left > founded + 12 { return none }
  for date in founded..=max(founded, left + 1) {
    if not is_in(entered, player, to, date) { return none }
  }

  left
}

fn founding(entered: [Stint], band: Str) -> Month {
  starts = entered.filter(it => it.band == band).map(it => it.from.first_month())
  starts.min() else panic("the band never played")
}

fn is_in(entered: [Stint], player: Str, band: Str, date: Month) -> Bool {
  entered.any(it => it.player == player and it.band == band and it.covers(date))
}
