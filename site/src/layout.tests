import ./lineups
import ./shorthand { Sketch, month, sketched, stints_of }
import ./stints { Stint }

fn threaded(entered: [Stint]) -> List<Column> {
  braid.thread(lineups.history(entered, month("2000")))
}

fn heights_of(player: Str, column: Column) -> List<Int> {
  theirs = column.bundles.filter(bundle => bundle.players.has(player))
  theirs.map(bundle => stacking.height_of(bundle, player))
}

test "those who stay in a band run level while others come and go" {
  columns = arrange(threaded(stints_of("Gulls: Ann, 1980, 1981; Gulls: Bo Cy, 1980, 1983")))
  expect columns.flat_map(column => heights_of("Bo", column)) == [41, 41, 41, 41]
}

test "the suggested heights never need correcting" (sketches: List<Sketch>) {
  columns = threaded(sketched(sketches))
  ranks = parts.ranks_of(parts.first_order(columns))
  tops = arrange(columns).map(column => column.bundles.map(bundle => bundle.top))
  expect tops == heights.suggest(in_order(columns, ranks), ranks)
}
