// Suggests a height for each bundle, once the order is settled. A track is rigid, so that a band
// runs level, and each move between two tracks is a spring that draws them together.
import ./braid { Bundle, Column, Place }
import ./levels { Distance }
import ./parts { Ranks, track_of }
import ./spine { Spine }
import ./stacking { height_of, room_above, room_below }

pub fn suggest(ordered: [Column], straight: Spine, ranks: Ranks) -> List<List<Int>> {
  columns = along_tracks(ordered, straight)
  tracks = List.filled_by(columns.size, at => {
    Map.of(columns[at].bundles, it => (it.place, ranks[track_of(straight, at, it.place)]))
  })

  floor = ranks.size + 1
  var clearances = List<Distance>(), springs = List<Distance>()
  for at in 0..columns.size {
    clearances += clearances_in(columns[at], tracks[at], floor)
    springs += springs_into(columns, tracks, at)
  }

  level = levels.settle(floor + 1, clearances, springs)
  List.filled_by(columns.size, at => {
    columns[at].bundles.map(bundle => level[tracks[at][bundle.place]] + bundle.top)
  })
}

// Gives each bundle a `top` that's measured from its own track. The spine's track is the chosen
// player's cable itself, which is what makes that straight.
fn along_tracks(take columns: List<Column>, straight: Spine) -> List<Column> {
  var before = List<Bundle>()
  for at in 0..columns.size {
    for edit bundle in columns[at].bundles {
      bundle.top = if straight.runs_through(at, bundle.place) {
        bundle.top - height_of(bundle, straight.player)
      } else if before.first_where(other => other.place == bundle.place) is some(former) {
        steadiest_top(former, bundle)
      } else {
        0
      }
    }

    before = columns[at].bundles
  }

  columns
}

// As players come and go, this is the top at which those who stay have to shift the least.
fn steadiest_top(former: Bundle, bundle: Bundle) -> Int {
  staying = bundle.players.filter(player => former.players.has(player))
  tops = staying.map(player => top_keeping_level(former, bundle, player)).sorted()
  tops.get(tops.size / 2) else former.top
}

fn top_keeping_level(former: Bundle, bundle: Bundle, player: Str) -> Int {
  bundle.top + height_of(former, player) - height_of(bundle, player)
}

fn clearances_in(column: Column, tracks: Map<Place, Int>, floor: Int) -> List<Distance> {
  var clearances = List<Distance>(), above = 0, reach = 0
  for bundle in column.bundles {
    track = tracks[bundle.place]
    clearances.push(Distance {
      from: above,
      to: track,
      pixels: reach + room_above(bundle) - bundle.top,
    })

    above = track
    reach = bundle.top + room_below(bundle)
  }

  clearances + [Distance { from: above, to: floor, pixels: reach }]
}

fn springs_into(columns: [Column], tracks: [Map<Place, Int>], at: Int) -> List<Distance> {
  columns[at].links.filter_map(link => {
    (from, to) = (tracks[at - 1][link.from], tracks[at][link.to])
    if from == to { return none }
    leaving = height_of(columns[at - 1].bundle_at(link.from), link.player)
    arriving = height_of(columns[at].bundle_at(link.to), link.player)
    some(Distance { from, to, pixels: leaving - arriving })
  })
}
