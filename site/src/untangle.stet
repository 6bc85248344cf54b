// Searches for an order with few crossings. It knows parts only by their numbers, and never sees a
// band or a player.
import random

// Two parts, of which either may be the upper one.
pub type Pair = (Int, Int)

// Two cables cross if they're one way round on the left, and the other way round on the right.
// `weight` is how many pairs of cables run this same risk.
pub data Risk { left: Pair, right: Pair, weight: Int }

// A part that another can be moved past, and the risks that doing so would turn over.
data Rival { part: Int, risks: List<Risk> }

// A small scene gets every shake, and a large one as many as keep the page responsive.
const most_shakes = 150
const work_limit = 60_000
const most_strokes = 12

// Returns the numbers below `count`, from the top down. It's the same each time it's asked.
pub fn search(count: Size, risks: [Risk]) -> List<Int> {
  rivals = rivals_of(count, risks)
  var best = List.filled_by(count, part => F64(part))
  comb(edit best, rivals)
  var fewest = crossings(risks, best), dice = random.new(1)

  // Combing stops where no single move helps, so shake a few parts loose and comb again.
  for _ in 0..min(most_shakes, work_limit / (risks.size + 1)) {
    if fewest == 0 { break }
    var trial = copy best
    for _ in 0..=count / 8 { trial[dice.below(count)] = dice.float() * F64(count) }
    comb(edit trial, rivals)
    found = crossings(risks, trial)
    if found < fewest { (best, fewest) = (trial, found) }
  }

  top_down(best)
}

fn crossings(risks: [Risk], positions: [F64]) -> Int {
  risks.sum(risk => {
    is_crossed = is_upright(risk.left, positions) != is_upright(risk.right, positions)
    if is_crossed { risk.weight } else { 0 }
  })
}

fn is_upright(pair: Pair, positions: [F64]) -> Bool { positions[pair.0] < positions[pair.1] }

// Moves one part at a time, for as long as that removes crossings.
fn comb(edit positions: List<F64>, rivals: [List<Rival>]) {
  for _ in 0..most_strokes {
    var removed = 0
    for part in 0..positions.size { removed += sift(edit positions, part, rivals[part]) }
    for position, part in top_down(positions) { positions[part] = F64(position) }
    if removed == 0 { return }
  }
}

// Slides a part down past each of its rivals, and leaves it where it crossed the fewest cables.
// Returns how many crossings that removed.
fn sift(edit positions: List<F64>, part: Int, rivals: [Rival]) -> Int {
  if rivals.is_empty() { return 0 }
  passing = List.filled_by(rivals.size, i => i).sorted_by(i => positions[rivals[i].part])
  stops = passing.map(i => positions[rivals[i].part])
  start = copy positions[part]

  var costs: List<Int> = [0]
  positions[part] = space_above(stops, 0)
  for step, i in passing {
    before = crossings(rivals[i].risks, positions)
    positions[part] = space_above(stops, step + 1)
    costs.push(costs[step] + crossings(rivals[i].risks, positions) - before)
  }

  present = stops.count(stop => stop < start)
  spaces = List.filled_by(costs.size, space => space)
  best = spaces.min_by(space => (costs[space], (space - present).abs())) else present
  positions[part] = if best == present { start } else { space_above(stops, best) }
  costs[present] - costs[best]
}

fn space_above(stops: [F64], i: Int) -> F64 {
  if i == 0 { return stops[0] - 0.5 }
  if i == stops.size { return stops[i - 1] + 0.5 }
  (stops[i - 1] + stops[i]) / 2.0
}

fn top_down(positions: [F64]) -> List<Int> {
  List.filled_by(positions.size, part => Int(part)).sorted_by(part => positions[part])
}

fn rivals_of(count: Size, risks: [Risk]) -> List<List<Rival>> {
  var found = List.filled(count, Map<Int, List<Risk>>())
  for risk in risks {
    for (one, other) in [risk.left, risk.right] {
      found[one].get_or_insert(other, []).push(risk)
      found[other].get_or_insert(one, []).push(risk)
    }
  }

  found.map(by_rival => by_rival.map((part, shared) => Rival { part, risks: shared }))
}
