// The only code that rearranges a column. The searches for a good order and for good heights just
// make suggestions, and whatever they suggest, each bundle keeps its members and its own room.
import ./braid { Bundle, Place, have_no_doubles, is_at, is_bundled }

// From the middle of one cable to the middle of the next, in pixels.
pub const cable_pitch = 15
const dotted_pitch = 6

pub fn pitch_of(place: Place) -> Int {
  if place.role is :dotted | :stem { dotted_pitch } else { cable_pitch }
}

// A band needs room above it for its name, and below for the tags of its turning points.
pub fn room_above(bundle: Bundle) -> Int {
  if bundle.place.role == :band { 38 } else { 4 }
}

// This is measured from the bundle's first cable, so it takes in all the others.
pub fn room_below(bundle: Bundle) -> Int {
  bundle.players.size * pitch_of(bundle.place) + if bundle.place.role == :band { 10 } else { 0 }
}

pub fn height_of(bundle: Bundle, player: Str) -> Int {
  bundle.top + seat_of(bundle, player) * pitch_of(bundle.place)
}

pub fn seat_of(bundle: Bundle, player: Str) -> Int {
  bundle.players.find(player) else panic("the player isn't in this bundle")
}

// No bundle or cable is lost, gained or doubled, whether it's in a band or not. The counts
// say that much, and the rest spells out what follows for those who rely on it.
pub spec fn have_same_members(one: [Bundle], other: [Bundle]) -> Bool {
  has_same_bundles = every place: Place {
    one.count(bundle => bundle.place == place) == other.count(bundle => bundle.place == place)
  }

  has_same_cables = every place: Place {
    every player: Text {
      cables_at(one, place, player) == cables_at(other, place, player)
        and is_at(one, player, place) == is_at(other, player, place)
    }
  }

  has_same_bands = every band: Text {
    every player: Text {
      is_bundled(one, band, player) == is_bundled(other, band, player)
    }
  }

  has_same_bundles
    and has_same_cables
    and has_same_bands
    and if have_no_doubles(other) { have_no_doubles(one) }
}

spec fn cables_at(bundles: [Bundle], place: Place, player: Text) -> Int {
  bundles.sum(bundle => if bundle.place == place { bundle.players.count_of(player) } else { 0 })
}

// Reseating the players within each bundle, or changing its height, changes no membership.
proof fn reseating_keeps_members(one: [Bundle], other: [Bundle]) {
  require one.size == other.size
  require every i in 0..one.size {
    one[i].place == other[i].place and is_permutation(one[i].players, other[i].players)
  }

  claim have_same_members(one, other)
}

// Nor does putting the bundles in another order.
proof fn reordering_keeps_members(one: [Bundle], other: [Bundle]) {
  require is_permutation(one, other)
  claim have_same_members(one, other)
}

// Sorts the bundles, and the players within each.
pub fn reorder(
  bundles: [Bundle],
  bundle_rank: fn(Place) -> Int,
  seat_rank: fn(Place, Text) -> Int,
) -> List<Bundle> {
  claim have_same_members(result, bundles)

  seated = bundles.map(bundle => Bundle {
    ..bundle,
    players: bundle.players.sorted_by(player => seat_rank(bundle.place, player)),
  })

  proof reseating_keeps_members(seated, bundles)
  spec unordered = seated
  ordered = seated.sorted_by(bundle => bundle_rank(bundle.place))
  proof reordering_keeps_members(ordered, unordered)
  ordered
}

// Puts each bundle at the height that's suggested for it, or lower if it would touch the one above.
pub fn stack(bundles: [Bundle], tops: [Int]) -> List<Bundle> {
  require tops.size == bundles.size
  claim have_same_members(result, bundles)
  claim are_apart(result)

  var stacked = List<Bundle>(), free_from = 0
  for i, bundle in bundles {
    // Everything so far ends above `free_from`, so a bundle that starts below it touches nothing.
    invariant every above in stacked { bottom(above) <= free_from }

    top = max(tops[i], free_from + room_above(bundle))
    stacked.push(Bundle { ..bundle, top })
    free_from = top + room_below(bundle)
  }

  proof reseating_keeps_members(stacked, bundles)
  stacked
}

// All of a bundle's cables are above all of the next one's, so no stranger runs through a band.
pub spec fn are_apart(bundles: [Bundle]) -> Bool {
  every i in 0..bundles.size {
    every j in 0..i { bottom(bundles[j]) < bundles[i].top }
  }
}

spec fn bottom(bundle: Bundle) -> Int { bundle.top + bundle.players.size * pitch_of(bundle.place) }
