// Lays a braid out: which bundle goes above which, and how high each one is.
import ./braid { Column }
import ./heights
import ./parts { Part, Ranks }
import ./spine { Spine }
import ./stacking { are_apart, have_same_members }
import ./tangles

pub fn arrange(columns: [Column], untangles: Bool) -> List<Column> {
  claim is_layout_of(result, columns)

  lay_out(columns, Spine {}, parts.first_order(columns), untangles)
}

// Bends a braid until this player's cable is a straight line. `mended` is the braid with no break
// in that cable, which may be `arranged` itself. Any parts that it adds start out below the rest.
// `first_band` is where the line begins, if they come in from the left edge.
pub fn straighten(
  arranged: [Column],
  mended: [Column],
  player: Str,
  untangles: Bool,
  first_band: Text?,
) -> List<Column> {
  claim is_layout_of(result, mended)

  straight = Spine.through(mended, player, first_band: first_band)
  var start = parts.present_order(arranged, straight)
  if mended != arranged {
    start = Set.of(start + parts.present_order(mended, straight)).keys()
  }

  lay_out(mended, straight, start, untangles)
}

// Every band has the members that it had, every cable is joined up as it was, and no two bundles
// overlap.
pub spec fn is_layout_of(after: [Column], before: [Column]) -> Bool {
  after.size == before.size and every at in 0..after.size {
    have_same_members(after[at].bundles, before[at].bundles)
      and after[at].links == before[at].links
      and are_apart(after[at].bundles)
  }
}

fn lay_out(columns: [Column], straight: Spine, start: [Part], untangles: Bool) -> List<Column> {
  claim is_layout_of(result, columns)

  ranks = parts.ranks_of(if untangles { tangles.combed(columns, straight, start) } else { start })
  ordered = in_order(columns, straight, ranks)
  tops = heights.suggest(ordered, straight, ranks)
  List.filled_by(ordered.size, at => Column {
    ..ordered[at],
    bundles: stacking.stack(ordered[at].bundles, tops[at]),
  })
}

fn in_order(columns: [Column], straight: Spine, ranks: Ranks) -> List<Column> {
  List.filled_by(columns.size, at => Column {
    ..columns[at],
    bundles: stacking.reorder(
      columns[at].bundles,
      place => ranks[parts.track_of(straight, at, place)],
      (place, player) => ranks[:seat(place, player)],
    ),
  })
}
