// Finds heights for things that are stacked in a known order and tied together by springs. They're
// numbered from the top. The first is the ceiling, and the last is the floor.

// The level of `to` less the level of `from`.
pub data Distance { from: Int, to: Int, pixels: Int }

const relaxing_rounds = 30

// Every clearance is kept, and the ceiling isn't above the top of the chart.
spec fn have_room(levels: [Int], count: Int, clearances: [Distance]) -> Bool {
  levels.size == count and (count == 0 or levels[0] >= 0) and every clearance in clearances {
    0 <= clearance.from < clearance.to < count
      and levels[clearance.to] - levels[clearance.from] >= clearance.pixels
  }
}

// Each of the `clearances` is kept to at least its size, under the highest floor that allows that.
// What slack is left goes to bringing each of the `springs` close to its own.
pub fn settle(count: Size, clearances: [Distance], springs: [Distance]) -> List<Int> {
  require every clearance in clearances { 0 <= clearance.from < clearance.to < count }
  claim have_room(result, count, clearances)

  var levels = centered(count, clearances)
  (clearances_at, springs_at) = (by_end(count, clearances), by_end(count, springs))
  for _ in 0..relaxing_rounds {
    invariant have_room(levels, count, clearances)

    for item in 1..count - 1 {
      if springs_at[item].is_empty() { continue }
      var level = springs_at[item].sum(it => it.exact_level(item, levels)) / springs_at[item].size
      for i, clearance in clearances_at[item] {
        invariant every done in clearances_at[item][..i] {
          if done.to == item {
            level - levels[done.from] >= done.pixels
          } else {
            levels[done.to] - level >= done.pixels
          }
        }

        limit = clearance.exact_level(item, levels)
        level = if clearance.to == item { max(level, limit) } else { min(level, limit) }
      }

      levels[item] = level
    }
  }

  levels
}

// Puts each item halfway between the highest and the lowest that it could be.
fn centered(count: Size, clearances: [Distance]) -> List<Int> {
  proved require every clearance in clearances { 0 <= clearance.from < clearance.to < count }
  claim have_room(result, count, clearances)

  downward = clearances.sorted_by(clearance => clearance.to)
  var highest = List.filled(count, 0)
  for i, clearance in downward {
    invariant have_room(highest, count, downward[..i]) and every level in highest { level >= 0 }

    highest[clearance.to] = max(highest[clearance.to], highest[clearance.from] + clearance.pixels)
  }

  // A track can be lower than the floor, if all of its bundles are above it.
  var lowest = highest.map(level => max(level, highest[count - 1]))
  for i, clearance in reverse downward {
    invariant have_room(lowest, count, downward[i..])
    invariant every item in 0..count { lowest[item] >= highest[item] }

    lowest[clearance.from] = min(lowest[clearance.from], lowest[clearance.to] - clearance.pixels)
  }

  List.filled_by(count, item => (highest[item] + lowest[item]) / 2)
}

// The level at which one end would be just this far from the other.
fn Distance.exact_level(self, end: Int, levels: [Int]) -> Int {
  if end == @to { levels[@from] + @pixels } else { levels[@to] - @pixels }
}

fn by_end(count: Size, distances: [Distance]) -> List<List<Distance>> {
  claim result.size == count and every item in 0..count {
    every it: Distance {
      result[item].has(it) == (distances.has(it) and (it.from == item or it.to == item))
    }
  }

  var found = List.filled(count, List<Distance>())
  for distance in distances {
    found[distance.from].push(distance)
    found[distance.to].push(distance)
  }

  found
}

test "a spring pulls as far as the clearances allow" {
  (wanted, reached) = each((5, 15), (500, 90), (-500, 10))
  clearances = [
    Distance { from: 0, to: 1, pixels: 10 },
    Distance { from: 1, to: 3, pixels: 90 },
    Distance { from: 0, to: 2, pixels: 10 },
    Distance { from: 2, to: 3, pixels: 10 },
  ]

  expect settle(4, clearances, [Distance { from: 1, to: 2, pixels: wanted }])
    == [0, 10, reached, 100]
}
