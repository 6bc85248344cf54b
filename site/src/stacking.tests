fn bundle(band: Str, players: List<Text>) -> Bundle {
  Bundle { place: Place { name: band, since: 1 }, players }
}

test "bundles and their players follow their ranks" {
  bundles = [bundle("Gulls", ["Ann", "Bo"]), bundle("Auks", ["Cy"])]
  expect reorder(bundles, place => place.name.size, (_, player) => player.size)
    == [bundle("Auks", ["Cy"]), bundle("Gulls", ["Bo", "Ann"])]
}

test "a suggested height is followed unless bundles would collide" {
  bundles = [bundle("Gulls", ["Ann", "Bo"]), bundle("Auks", ["Cy"])]
  expect stack(bundles, [40, 200]).map(it => it.top) == [40, 200]
  expect stack(bundles, [40, 41]).map(it => it.top) == [40, 118]
}
