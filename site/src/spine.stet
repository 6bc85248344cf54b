// Pulling a career straight makes a spine of it. The bundles that it runs through all share one
// rigid track, so bands bend in to meet the player, and bend away when the player leaves.
import ./braid { Column, Place }

// `places` has the player's place in each column of their career. It's empty if nobody is chosen.
pub data Spine { player: Text = "", places: Map<Int, Place> = Map() }

// Only one branch of a fork can be straight, so the spine stays in a band until the player leaves.
// It only runs through a hidden band while they're in no other. If they come in from the left edge
// in several bands, it begins in `first_band`.
pub fn Spine.through(columns: [Column], player: Str, first_band: Text? = none) -> Spine {
  var places = Map<Int, Place>()
  for at, column in columns {
    theirs = braid.places_of(player, column.bundles)
    onward = column.links.filter(link => link.player == player and places.get(at - 1) == link.from)
    next = onward.min_by(link => (link.to.role != :band, link.to != link.from))?.to
    start = theirs.min_by(place => (place.role != :band, first_band != place.name))
    places[at] = next else start else continue
  }

  Spine { player, places }
}

pub fn Spine.runs_through(self, at: Int, place: Place) -> Bool { @places.get(at) == place }
