// The parts of a braid that can be put in order. A bundle follows one track from column to column,
// and each player keeps one seat in it, so cables only ever cross where somebody moves.
import ./braid { Column, Place }

pub type Part = track(Place) | seat(Place, Text)

// Each part's position from the top, counting from 1.
pub type Ranks = Map<Part, Int>

pub fn ranks_of(order: [Part]) -> Ranks {
  var ranks = Map<Part, Int>()
  for i, part in order { ranks[part] = i + 1 }
  ranks
}

// Every part, in the order in which they first appear.
pub fn present_order(columns: [Column]) -> List<Part> {
  var found = Set<Part>()
  for column in columns {
    for bundle in column.bundles {
      found.add(:track(bundle.place))
      for player in bundle.players { found.add(:seat(bundle.place, player)) }
    }
  }

  found.keys()
}
