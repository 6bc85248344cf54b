// The parts of a braid that can be put in order. A bundle follows one track from column to column,
// and each player keeps one seat in it, so cables only ever cross where somebody moves.
import ./braid { Column, Place }
import ./spine { Spine }
import ./stacking { height_of }

// A bundle that leaves the spine goes on along a new track of its own.
pub type Part = track(place: Place, left_spine_at: Int?) | spine | seat(Place, Text)

pub fn track_of(straight: Spine, at: Int, place: Place) -> Part {
  if straight.runs_through(at, place) { return :spine }
  for before in reverse place.since..at {
    if straight.runs_through(before, place) { return :track(place, before) }
  }

  :track(place, none)
}

// Each part's position from the top, counting from 1.
pub type Ranks = Map<Part, Int>

pub fn ranks_of(order: [Part]) -> Ranks {
  var ranks = Map<Part, Int>()
  for i, part in order { ranks[part] = i + 1 }
  ranks
}

// Every part, in an order that takes no account of tangles. Each new bundle takes the highest lane
// that's free, which stops the chart from sliding down the page like a staircase.
pub fn first_order(columns: [Column]) -> List<Part> {
  var lanes = Map<Part, Int>()
  for column in columns {
    var taken = column.bundles.filter_map(bundle => lanes.get(:track(bundle.place, none)))
    for bundle in column.bundles {
      var free = 0
      while taken.has(free) { free += 1 }
      taken.push(lanes.get_or_insert(:track(bundle.place, none), free))
      for player in bundle.players { lanes[:seat(bundle.place, player)] = 0 }
    }
  }

  lanes.keys().sorted_by(part => lanes[part])
}

// Every part, by how high it lies on average. Starting from here changes the picture the least.
pub fn present_order(columns: [Column], straight: Spine) -> List<Part> {
  var heights = Map<Part, List<Int>>()
  for at, column in columns {
    for bundle in column.bundles {
      // A band can run off the edge with nobody in it.
      if bundle.players.is_empty() {
        heights.get_or_insert(track_of(straight, at, bundle.place), []).push(bundle.top)
      }

      for player in bundle.players {
        height = height_of(bundle, player)
        heights.get_or_insert(track_of(straight, at, bundle.place), []).push(height)
        heights.get_or_insert(:seat(bundle.place, player), []).push(height)
      }
    }
  }

  means = heights.map((part, own) => (part, own.sum() / own.size))
  means.sorted_by(it => it.1).map(it => it.0)
}
