import ./lineups
import ./shorthand { Sketch, sketched, stints_of, today }
import ./stints { Stint }
import ./threading

fn threaded(entered: [Stint]) -> List<Column> { threading.thread(lineups.history(entered, today)) }

fn straightened(entered: [Stint], player: Str, untangles: Bool) -> List<Column> {
  arranged = arrange(threaded(entered), untangles)
  straighten(arranged, arranged, player, untangles, none)
}

fn heights_of(player: Str, column: Column) -> List<Int> {
  theirs = column.bundles.filter(bundle => bundle.players.has(player))
  theirs.map(bundle => stacking.height_of(bundle, player))
}

test "those who stay in a band run level while others come and go" {
  columns = arrange(
    threaded(stints_of("Gulls: Ann, 1980, 1981; Gulls: Bo Cy, 1980, 1983")),
    untangles: false,
  )
  expect columns.flat_map(column => heights_of("Bo", column)) == [53, 53, 53, 53]
}

test "the suggested heights never need correcting" (sketches: List<Sketch>) {
  columns = threaded(sketched(sketches))
  ranks = parts.ranks_of(parts.first_order(columns))
  tops = arrange(columns, untangles: false).map(column => column.bundles.map(bundle => bundle.top))
  expect tops == heights.suggest(in_order(columns, Spine {}, ranks), Spine {}, ranks)
}

test "nor do they for a straight career" (sketches: List<Sketch>, chosen: u8) {
  columns = arrange(threaded(sketched(sketches)), untangles: false)
  straight = Spine.through(columns, "P{chosen % 7}")
  ranks = parts.ranks_of(parts.present_order(columns, straight))
  posed = straighten(columns, columns, straight.player, false, none)
  expect posed.map(column => column.bundles.map(bundle => bundle.top))
    == heights.suggest(in_order(columns, straight, ranks), straight, ranks)
}

// The crossings before and after untangling.
fn crossings(entered: [Stint]) -> List<Int> {
  [false, true].map(untangles => tangles.crossings(arrange(threaded(entered), untangles)))
}

test "a band is moved out from between two that share a player" {
  lore = "A: Bo, 1980, 1981; B: Cy Di, 1980, 1981; C: Ed, 1980, 1981"
  expect crossings(stints_of("{lore}; A: Ann, 1980, 1980; C: Ann, 1981, 1981")) == [4, 0]
}

test "a straight swap leaves the one crossing that it must" {
  lore = "A: Bo, 1980, 1981; B: Cy, 1980, 1981; A: Ann, 1980, 1980; B: Di, 1980, 1980"
  expect crossings(stints_of("{lore}; B: Ann, 1981, 1981; A: Di, 1981, 1981")) == [4, 1]
}

test "untangling never adds a crossing" (sketches: List<Sketch>) {
  found = crossings(sketched(sketches))
  expect found[1] <= found[0]
}

test "a chosen career is one level line from end to end" (sketches: List<Sketch>, untangles: Bool) {
  entered = sketched(sketches)
  player = entered.first()?.player else return
  columns = straightened(entered, player, untangles)
  career = columns.filter(column => not heights_of(player, column).is_empty())
  expect heights_of(player, career[0]).any(level => is_unbroken_at(level, player, career))
}

fn is_unbroken_at(level: Int, player: Str, career: [Column]) -> Bool {
  for at in 1..career.size {
    ends = career[at].links.filter(link => link.player == player).map(link => {
      leaving = stacking.height_of(career[at - 1].bundle_at(link.from), player)
      (leaving, stacking.height_of(career[at].bundle_at(link.to), player))
    })

    if not ends.has((level, level)) { return false }
  }

  true
}

test "a career is straight though a band that it left goes on with fewer" {
  others = each("Bo Cy", "Bo Cy Di Ed Flo Gus")
  entered = stints_of(
    "Auks: Zoe, 1980, 1980; Gulls: Bo, Jul 1981, 1984; Gulls: {others} Zoe, 1984, 1984;"
      + "Auks: Cy, 1985, 1985; Gulls: Hal, Jan 1985, Jan 1985"
  )

  columns = straightened(entered, "Zoe", true)
  expect Set.of(columns.flat_map(column => heights_of("Zoe", column))).size == 1
}
