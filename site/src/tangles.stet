// Finds where a braid's cables could cross, for the search, and counts where they do.
import ./braid { Column }
import ./parts { Part, Ranks, track_of }
import ./spine { Spine }
import ./stacking { height_of }
import ./untangle { Pair, Risk }

// One end of a link, as the numbers of its parts.
data End { track: Int, seat: Int }

pub fn combed(columns: [Column], straight: Spine, order: [Part]) -> List<Part> {
  risks = risks_in(columns, straight, parts.ranks_of(order))
  untangle.search(order.size, risks).map(i => order[i])
}

fn risks_in(columns: [Column], straight: Spine, ranks: Ranks) -> List<Risk> {
  var weights = Map<(Pair, Pair), Int>()
  for at, column in columns {
    ends = column.links.map(link => {
      leaving = end_at(track_of(straight, at - 1, link.from), :seat(link.from, link.player), ranks)
      (leaving, end_at(track_of(straight, at, link.to), :seat(link.to, link.player), ranks))
    })

    for i, one in ends {
      for other in ends[..i] {
        (left, right) = (deciders(one.0, other.0), deciders(one.1, other.1))

        // Two branches of a fork can't cross, and nor can two cables that both stay where they are.
        if left.0 == left.1 or right.0 == right.1 or left == right { continue }
        weights.get_or_insert((left, right), 0) += 1
      }
    }
  }

  weights.map(((left, right), weight) => Risk { left, right, weight })
}

fn end_at(track: Part, seat: Part, ranks: Ranks) -> End {
  End { track: ranks[track] - 1, seat: ranks[seat] - 1 }
}

// The parts whose order decides which of two ends is the upper one.
fn deciders(one: End, other: End) -> Pair {
  if one.track == other.track { (one.seat, other.seat) } else { (one.track, other.track) }
}

// This goes by the heights in a braid that's been laid out, so it's what a reader would count.
pub fn crossings(columns: [Column]) -> Int {
  var count = 0
  for at, column in columns {
    ends = column.links.map(link => {
      leaving = height_of(columns[at - 1].bundle_at(link.from), link.player)
      (leaving, height_of(column.bundle_at(link.to), link.player))
    })

    for one in ends {
      count += ends.count(other => one.0 < other.0 and one.1 > other.1)
    }
  }

  count
}
