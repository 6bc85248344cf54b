// Pulling a career straight makes a spine of it. The bundles that it runs through all share one
// rigid track, so bands bend in to meet the player, and bend away when the player leaves.
import ./braid { Column, Link, Place, has_cable, has_role, is_at }
import ./joins { are_joined, lead_into_bands }

// `places` has the player's place in each column of their career. It's empty if nobody is chosen.
pub data Spine { player: Text = "", places: Map<Int, Place> = Map() }

pub spec fn is_threaded(columns: [Column], player: Text) -> Bool {
  every at in 1..columns.size {
    (before, after) = (columns[at - 1].bundles, columns[at].bundles)
    are_joined(before, after, columns[at].links)
      and lead_into_bands(player, before, after, columns[at].links)
  }
}

// In this column it runs along the player's own cable, in a shown band if they're in one, and is
// joined to where it was in the column before.
pub spec fn is_right_at(at: Int, places: Map<Int, Place>, columns: [Column], player: Text) -> Bool {
  require 0 <= at < columns.size

  place = places.get(at) else return not has_cable(columns[at].bundles, player)
  is_at(columns[at].bundles, player, place)
    and (place.role == :band or not has_role(columns[at].bundles, player, :band))
    and if places.get(at - 1) is some(from) {
      columns[at].links.has(Link { player, from, to: place })
    }
}

// Only one branch of a fork can be straight, so the spine stays in a band until the player leaves.
// It only runs through a hidden band while they're in no other. If they come in from the left edge
// in several bands, it begins in `first_band`.
pub fn Spine.through(columns: [Column], player: Str, first_band: Text? = none) -> Spine {
  spec is_braid = is_threaded(columns, player)
  claim every at in 0..columns.size {
    if is_braid { is_right_at(at, result.places, columns, player) }
  }

  var places = Map<Int, Place>()
  for at, column in columns {
    invariant every done, _ in places { 0 <= done < at }
    invariant every done in 0..at {
      if is_braid { is_right_at(done, places, columns, player) }
    }

    theirs = braid.places_of(player, column.bundles)
    onward = column.links.filter(link => link.player == player and places.get(at - 1) == link.from)
    next = onward.min_by(link => (link.to.role != :band, link.to != link.from))?.to
    start = theirs.min_by(place => (place.role != :band, first_band != place.name))
    places[at] = next else start else continue
  }

  Spine { player, places }
}

pub fn Spine.runs_through(self, at: Int, place: Place) -> Bool { @places.get(at) == place }
