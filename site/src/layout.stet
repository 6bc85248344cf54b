// Lays a braid out: which bundle goes above which, and how high each one is.
import ./braid { Column }
import ./heights
import ./parts { Ranks }
import ./stacking { are_apart, have_same_members }
import ./tangles

pub fn arrange(columns: [Column], untangles: Bool) -> List<Column> {
  claim is_rearrangement(result, columns)
  claim every column in result { are_apart(column.bundles) }

  order = parts.first_order(columns)
  ranks = parts.ranks_of(if untangles { tangles.combed(columns, order) } else { order })
  ordered = in_order(columns, ranks)
  at_heights(ordered, heights.suggest(ordered, ranks))
}

// Every band has the members that it had, and every cable is joined up as it was.
pub spec fn is_rearrangement(after: [Column], before: [Column]) -> Bool {
  after.size == before.size and every at in 0..after.size {
    have_same_members(after[at].bundles, before[at].bundles) and after[at].links == before[at].links
  }
}

fn in_order(columns: [Column], ranks: Ranks) -> List<Column> {
  claim is_rearrangement(result, columns)

  columns.map(column => Column {
    ..column,
    bundles: stacking.reorder(
      column.bundles,
      place => ranks[:track(place)],
      (place, player) => ranks[:seat(place, player)],
    ),
  })
}

fn at_heights(columns: [Column], tops: [List<Int>]) -> List<Column> {
  claim is_rearrangement(result, columns)
  claim every column in result { are_apart(column.bundles) }

  List.filled_by(columns.size, at => Column {
    ..columns[at],
    bundles: stacking.stack(columns[at].bundles, tops[at]),
  })
}
