// The parts of a braid that can be put in order. A bundle follows one track from column to column,
// and each player keeps one seat in it, so cables only ever cross where somebody moves.
import ./braid { Column, Place }

pub type Part = track(Place) | seat(Place, Text)

// Each part's position from the top, counting from 1.
pub type Ranks = Map<Part, Int>

pub fn ranks_of(order: [Part]) -> Ranks {
  var ranks = Map<Part, Int>()
  for i, part in order { ranks[part] = i + 1 }
  ranks
}

// Every part, in an order that takes no account of tangles. Each new bundle takes the highest lane
// that's free, which stops the chart from sliding down the page like a staircase.
pub fn first_order(columns: [Column]) -> List<Part> {
  var lanes = Map<Part, Int>()
  for column in columns {
    var taken = column.bundles.filter_map(bundle => lanes.get(:track(bundle.place)))
    for bundle in column.bundles {
      var free = 0
      while taken.has(free) { free += 1 }
      taken.push(lanes.get_or_insert(:track(bundle.place), free))
      for player in bundle.players { lanes[:seat(bundle.place, player)] = 0 }
    }
  }

  lanes.keys().sorted_by(part => lanes[part])
}
