// Suggests a height for each bundle, once the order is settled. A track is rigid, so that a band
// runs level, and each move between two tracks is a spring that draws them together.
import ./braid { Bundle, Column }
import ./levels { Distance }
import ./parts { Ranks }
import ./stacking { height_of, room_above, room_below }

pub fn suggest(ordered: [Column], ranks: Ranks) -> List<List<Int>> {
  columns = along_tracks(ordered)
  var gaps = List<Distance>(), springs = List<Distance>()
  for at in 0..columns.size {
    gaps += gaps_in(columns[at], ranks)
    springs += springs_into(columns, at, ranks)
  }

  level = levels.settle(ranks.size + 2, gaps, springs)
  List.filled_by(columns.size, at => {
    columns[at].bundles.map(bundle => level[ranks[:track(bundle.place)]] + bundle.top)
  })
}

// Gives each bundle a `top` that's measured from its own track.
fn along_tracks(take columns: List<Column>) -> List<Column> {
  for at in 1..columns.size {
    for i in 0..columns[at].bundles.size {
      bundle = copy columns[at].bundles[i]
      before: read Bundle? =
        columns[at - 1].bundles.first_where(other => other.place == bundle.place)
      top = if before is some(former) { steadiest_top(former, bundle) } else { 0 }
      columns[at].bundles[i].top = top
    }
  }

  columns
}

// As players come and go, this is the top at which those who stay have to shift the least.
fn steadiest_top(former: Bundle, bundle: Bundle) -> Int {
  staying = bundle.players.filter(player => former.players.has(player))
  tops = staying.map(player => top_keeping_level(former, bundle, player)).sorted()
  tops.get(tops.size / 2) else former.top
}

fn top_keeping_level(former: Bundle, bundle: Bundle, player: Str) -> Int {
  bundle.top + height_of(former, player) - height_of(bundle, player)
}

fn gaps_in(column: Column, ranks: Ranks) -> List<Distance> {
  (ceiling, floor) = (0, ranks.size + 1)
  var gaps = List<Distance>(), above = ceiling, reach = 0
  for bundle in column.bundles {
    track = ranks[:track(bundle.place)]
    gaps.push(Distance { from: above, to: track, pixels: reach + room_above(bundle) - bundle.top })
    above = track
    reach = bundle.top + room_below(bundle)
  }

  gaps + [Distance { from: above, to: floor, pixels: reach }]
}

fn springs_into(columns: [Column], at: Int, ranks: Ranks) -> List<Distance> {
  columns[at].links.filter_map(link => {
    (from, to) = (ranks[:track(link.from)], ranks[:track(link.to)])
    if from == to { return none }
    leaving = height_of(columns[at - 1].bundle_at(link.from), link.player)
    arriving = height_of(columns[at].bundle_at(link.to), link.player)
    some(Distance { from, to, pixels: leaving - arriving })
  })
}
