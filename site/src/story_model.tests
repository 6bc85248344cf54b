// Compares the story with README.md's rules, worked out slowly from the stints, a month at a time.
import random
import ./dates { Month }
import ./shorthand { exactly, month, roughly, today }
import ./stints { Stint }
import ./story { Kind }

const players: List<Text> = ["Ann", "Bo", "Cy", "Di", "Ed"]
const bands: List<Text> = ["Auks", "Gulls", "Skuas", "Terns"]

// `names` has each band and player that the story's sentence mentions, sorted.
data Turn { month: Month, kind: Kind, band: Text, names: List<Text> }

// Those who went from one band to found another. `stop` is when the old band next fell silent.
data Party { from: Text, to: Text, stop: Month, stayed_to_end: Bool, players: List<Text> }

test "every turning point follows the rules" (seed: u32) {
  exact = restless_scene(seed, month("1980"))
  for entered in [exact, as_remembered(exact, seed)] {
    expect told(entered) == modeled(with_ends(entered))
  }
}

test "a turning point lists just the bands that its sentence names" (seed: u32) {
  for event in story.events_in(as_remembered(restless_scene(seed, month("1980")), seed)) {
    named = bands.filter(band => event.text.contains(band))
    expect Set.of(event.other_bands + [event.band]) == Set.of(named)
  }
}

// Agreeing with the model would show little if the scenes had nothing to tell.
test "each kind of turning point comes up in roughly dated scenes" {
  var seen = Set<Kind>()
  for seed in 0..200 {
    entered = as_remembered(restless_scene(seed, month("1980")), seed)
    turns = told(entered)
    expect turns == modeled(with_ends(entered))
    for turn in turns { seen.add(turn.kind) }
  }

  expect seen == Set.of(Kind.all)
}

test "what's entered for later years changes nothing that was told before" (seed: u32, cut: u8) {
  entered = restless_scene(seed, month("1980"))
  later = month("1982") + cut % 60
  more = restless_scene(Int(seed) + 1, later)
  expect settled(entered + more, later) == settled(entered, later)

  // A bare year reaches back to its January.
  (rough, january) = (as_remembered(entered, seed), roughly(later).first_month())
  expect settled(rough + as_remembered(more, seed), january) == settled(rough, january)
}

test "a scene that's still going on follows the rules, whatever strangers do later" (seed: u32) {
  exact = restless_scene(seed, month("1980"))
  for year in 1981..=1984 {
    entered = as_known_in(year, as_remembered(exact, seed))
    expect told(entered) == modeled(with_ends(entered))
    expect told(entered + [stint("Zed", "Rooks", month("1990"), 6)]) == told(entered)
  }
}

// A turning point rests on whether stays and bands went on past the twelve months after it.
fn settled(entered: [Stint], later: Month) -> List<Turn> {
  told(entered).filter(it => it.month < later - 14)
}

// A few people keep leaving and rejoining a few bands, often together, while Ed keeps some of those
// going. Dates fall on or beside a half year, so that stints touch, and gaps come to just under and
// just over twelve months.
fn restless_scene(seed: Int, start: Month) -> List<Stint> {
  var rng = random.new(seed), entered = List<Stint>()
  for band in bands {
    var half_year = start + 6 * rng.below(6)
    if rng.below(2) == 0 {
      entered.push(stint("Ed", band, half_year, 6 * rng.below(20) + 6))
    }

    for _ in 0..1 + rng.below(3) {
      (from, months) = (half_year + rng.below(4) / 3, 6 * rng.below(3) + 6 + rng.below(4) / 3)
      for player in rng.sample(players[..4], 1 + rng.below(3)) {
        entered.push(stint(player, band, from, months))
      }

      half_year += 6 * rng.below(5)
    }
  }

  entered
}

// The same scene as lore would give it: largely in bare years, with single gigs, short spells and
// open ends. Those who joined and left together are usually dated alike, but not always.
fn as_remembered(exact: [Stint], seed: Int) -> List<Stint> {
  var rng = random.new(seed), usual = Map<(Text, Month), Int>(), entered = List<Stint>()
  for it in exact {
    (first, last) = (it.from.first_month(), it.last_month(today))
    alike = copy usual.get_or_insert((it.band, first), rng.below(12))
    dating = if rng.below(6) == 0 { rng.below(12) } else { alike }
    entered.push(match dating {
      0..=4 => Stint { ..it, from: roughly(first), to: roughly(last) }
      5 => Stint { ..it, from: roughly(first) }
      6 => Stint { ..it, to: roughly(last) }
      7 => Stint { ..it, to: it.from }
      8 => Stint { ..it, to: exactly(first + 1 + last % 4) }
      9 => Stint { ..it, from: roughly(first), to: none }
      10 => Stint { ..it, to: none }
      else => it
    })
  }

  entered
}

// The same scene as its keeper would have it in that year, with no end for those who play on.
fn as_known_in(year: Int, entered: [Stint]) -> List<Stint> {
  begun = entered.filter(it => it.from.year <= year)
  begun.map(it => if it.to is some(to) and to.year > year { Stint { ..it, to: none } } else { it })
}

fn stint(player: Str, band: Str, from: Month, months: Int) -> Stint {
  Stint { player, band, instrument: :guitar, from: exactly(from), to: exactly(from + months - 1) }
}

fn told(entered: [Stint]) -> List<Turn> {
  turns = story.events_in(entered).map(event => {
    names = (bands + players).flat_map(name => {
      List.filled(event.text.split_text(name).list().size - 1, name)
    })

    Turn { month: event.month, kind: event.kind, band: event.band, names: names.sorted() }
  })

  in_order(turns)
}

fn in_order(turns: [Turn]) -> List<Turn> {
  turns.sorted_by(it => (it.month, Int(it.kind), it.band, it.names))
}

// A stint with no end goes on for years after any that has one.
fn with_ends(entered: [Stint]) -> List<Stint> {
  entered.map(it => Stint { ..it, to: it.to else exactly(month("Dec 1995")) })
}

fn modeled(entered: [Stint]) -> List<Turn> {
  parties = parties_in(entered)
  var turns = bands.flat_map(band => returns_of(entered, band))
  for party in parties.filter(it => not it.stayed_to_end and it.players.size >= 2) {
    names = (party.players + [party.from, party.to]).sorted()
    turns.push(Turn { month: founding(entered, party.to), kind: :breakaway, band: party.to, names })
  }

  heirs = parties.filter(it => it.stayed_to_end)
  for (band, stop) in Set.of(heirs.map(it => (it.from, it.stop))) {
    parts = heirs.filter(it => it.from == band and it.stop == stop)
    if not has_two_sides(parts) { continue }
    names = (parts.flat_map(it => it.players + [it.to]) + [band]).sorted()
    turns.push(Turn { month: stop, kind: :split, band, names })
  }

  for band in bands {
    parts = heirs.filter(it => {
      last_size = players.count(player => is_in(entered, player, it.from, it.stop))
      it.to == band and 2 * it.players.size >= last_size
    })

    if not has_two_sides(parts) { continue }
    names = (parts.flat_map(it => it.players + [it.from]) + [band]).sorted()
    turns.push(Turn { month: founding(entered, band), kind: :merger, band, names })
  }

  in_order(turns)
}

fn returns_of(entered: [Stint], band: Text) -> List<Turn> {
  var turns = List<Turn>(), latest = List<Text>(), was_playing = false
  for date in month("1980")..month("2000") {
    lineup = players.filter(player => is_in(entered, player, band, date))
    if lineup != [] and latest != [] and not was_playing {
      back = latest.filter(player => lineup.has(player))
      turns.push(
        if back.size > latest.size - back.size {
          Turn { month: date, kind: :reunion, band, names: (back + [band]).sorted() }
        } else {
          Turn { month: date, kind: :revival, band, names: [band] }
        }
      )
    }

    was_playing = lineup != []
    if was_playing { latest = lineup }
  }

  turns
}

// Two of the parties differ in their bands, and neither is just some of the other.
fn has_two_sides(parties: [Party]) -> Bool {
  parties.any(one => parties.any(other => {
    everyone = Set.of(one.players + other.players)
    Set.of([one.from, one.to, other.from, other.to]).size > 2
      and everyone.size > max(one.players.size, other.players.size)
  }))
}

fn parties_in(entered: [Stint]) -> List<Party> {
  var parties = Map<(Text, Text, Month, Bool), List<Text>>()
  for to in bands.filter(band => entered.any(it => it.band == band)) {
    for from in bands {
      for player in players {
        left = month_of_leaving(entered, player, from, to) else continue
        var stop = left
        while players.any(anyone => is_in(entered, anyone, from, stop + 1)) { stop += 1 }
        parties.get_or_insert((from, to, stop, stop == left), []).push(player)
      }
    }
  }

  parties.map(((from, to, stop, stayed_to_end), movers) => {
    Party { from, to, stop, stayed_to_end, players: movers }
  })
}

// The player's last month in `from` before they moved to found `to`, if that's what they did.
fn month_of_leaving(entered: [Stint], player: Str, from: Str, to: Str) -> Month? {
  founded = founding(entered, to)
  earlier = entered.filter(it => it.player == player and it.band == from)
  var left = try earlier.map(it => it.from.first_month()).filter(it => it < founded).max()
  while is_in(entered, player, from, left + 1) { left += 1 }
  if left < founded - 12 or left > founded + 12 { return none }
  for date in founded..=max(founded, left + 1) {
    if not is_in(entered, player, to, date) { return none }
  }

  left
}

fn founding(entered: [Stint], band: Str) -> Month {
  starts = entered.filter(it => it.band == band).map(it => it.from.first_month())
  starts.min() else panic("the band never played")
}

fn is_in(entered: [Stint], player: Str, band: Str, date: Month) -> Bool {
  entered.any(it => it.player == player and it.band == band and it.covers(date))
}
