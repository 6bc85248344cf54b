// A braid is the plan of the chart: who is where in each column, and what's joined to what. This
// file has its types, and the words that claims use of them. threading.stet makes one.
import ./lineups { Period, are_distinct, is_busy, is_member }

// Players who are in no band have a dotted place, with whoever left the same band when they did.
// Someone in a hidden band has a hollow one. A stem is just a point for a cable to fork from, and
// says nothing of what its player was doing then. A hollow place or a stem is one player's, and
// goes by their name.
pub type Role = band | dotted | hollow | stem

// What makes a bundle the same one from column to column: its name, and the column that it began
// in.
pub data Place { name: Text, since: Int, role: Role = :band }

// The players are in order from the top. `top` is the height of the first one's cable.
pub data Bundle { place: Place, players: List<Text>, top: Int = 0 }

// A piece of cable from one column to the next.
pub data Link { player: Text, from: Place, to: Place }

// `links` are those that arrive from the column before.
pub data Column { bundles: List<Bundle> = [], links: List<Link> = [] }

pub spec fn is_bundled(bundles: [Bundle], band: Text, player: Text) -> Bool {
  any bundle in bundles {
    bundle.place.role == :band and bundle.place.name == band and bundle.players.has(player)
  }
}

pub spec fn shows(bundles: [Bundle], period: Period) -> Bool {
  every band: Text {
    every player: Text {
      is_bundled(bundles, band, player) == is_member(period, band, player)
    }
  }
}

pub spec fn has_role(bundles: [Bundle], player: Text, role: Role) -> Bool {
  any bundle in bundles { bundle.place.role == role and bundle.players.has(player) }
}

// Just those in a hidden band have a hollow place, and nobody who's in any band has a dotted one.
pub spec fn owns_up(bundles: [Bundle], period: Period) -> Bool {
  every player: Text {
    has_role(bundles, player, :hollow) == period.hollow.has(player)
      and if has_role(bundles, player, :dotted) { not is_busy(period, player) }
  }
}

pub spec fn is_at(bundles: [Bundle], player: Text, place: Place) -> Bool {
  any bundle in bundles { bundle.place == place and bundle.players.has(player) }
}

pub spec fn has_cable(bundles: [Bundle], player: Text) -> Bool {
  any bundle in bundles { bundle.players.has(player) }
}

// No two bundles are at one place, nobody is twice in a bundle, and nobody who's dotted or at a
// stem is anywhere else as well.
pub spec fn have_no_doubles(bundles: [Bundle]) -> Bool {
  every i in 0..bundles.size {
    are_distinct(bundles[i].players)
      and every j in 0..bundles.size { i == j or are_separate(bundles[i], bundles[j]) }
  }
}

spec fn are_separate(one: Bundle, other: Bundle) -> Bool {
  one.place != other.place
    and if one.place.role is :dotted | :stem {
      every player in one.players { not other.players.has(player) }
    } else {
      one.place.role != other.place.role or one.place.name != other.place.name
    }
}

pub fn places_of(player: Str, bundles: [Bundle]) -> List<Place> {
  claim every place: Place { result.has(place) == is_at(bundles, player, place) }

  bundles.filter_map(bundle => if bundle.players.has(player) { some(bundle.place) } else { none })
}

pub fn Column.bundle_at(self, place: Place) -> read Bundle {
  @bundles.first_where(bundle => bundle.place == place) else panic("links end in bundles")
}
