// Joins each player's places in one column to their places in the next.
import ./braid { Bundle, Link, Place, has_cable, has_role, is_at, places_of }

pub spec fn are_joined(before: [Bundle], after: [Bundle], links: [Link]) -> Bool {
  has_no_strays(before, after, links)
    and every player: Text { has_no_loose_end(player, before, after, links) }
}

// Every link runs between two places of its own player.
spec fn has_no_strays(before: [Bundle], after: [Bundle], links: [Link]) -> Bool {
  every link in links {
    is_at(before, link.player, link.from) and is_at(after, link.player, link.to)
  }
}

// Someone who's in both columns is linked at each of their places, and runs on wherever they stay.
spec fn has_no_loose_end(player: Text, before: [Bundle], after: [Bundle], links: [Link]) -> Bool {
  every from: Place {
    every to: Place {
      if is_at(before, player, from) and is_at(after, player, to) {
        (any link in links { link.player == player and link.from == from })
          and (any link in links { link.player == player and link.to == to })
          and (from != to or links.has(Link { player, from, to }))
      }
    }
  }
}

// Someone who's in a shown band in `after` has a way into one from each shown band that they were
// in, or else from wherever they were.
pub spec fn lead_into_bands(
  player: Text,
  before: [Bundle],
  after: [Bundle],
  links: [Link],
) -> Bool {
  every from: Place {
    if is_at(before, player, from)
        and has_role(after, player, :band)
        and (from.role == :band or not has_role(before, player, :band)) {
      any link in links {
        link.player == player and link.from == from and link.to.role == :band
      }
    }
  }
}

// Nobody has two places that aren't bands.
pub spec fn have_one_place_aside(bundles: [Bundle]) -> Bool {
  every one in bundles {
    every other in bundles {
      every player in one.players {
        if other.players.has(player) and one.place.role != :band and other.place.role != :band {
          one.place == other.place
        }
      }
    }
  }
}

pub fn links_between(before: [Bundle], after: [Bundle], players: [Text]) -> List<Link> {
  proved require every player: Text {
    if has_cable(after, player) { players.has(player) }
  }

  claim are_joined(before, after, result)
  claim every player: Text {
    if have_one_place_aside(before) { lead_into_bands(player, before, after, result) }
  }

  var links = List<Link>()
  for i, player in players {
    invariant every done in players[..i] { has_no_loose_end(done, before, after, links) }
    invariant every done in players[..i] {
      if have_one_place_aside(before) { lead_into_bands(done, before, after, links) }
    }

    links += connect(player, places_of(player, before), places_of(player, after))
  }

  links
}

// Joins a player's places in one column to those in the next. No end is left loose, so a cable that
// goes from one place to two has to fork.
fn connect(player: Text, before: [Place], after: [Place]) -> List<Link> {
  claim every link in result {
    link.player == player and before.has(link.from) and after.has(link.to)
  }

  claim every to in after {
    before.is_empty() or any link in result { link.to == to }
  }

  claim every from in before {
    after.is_empty() or any link in result { link.from == from }
  }

  claim every place in before {
    if after.has(place) {
      any link in result { link.from == place and link.to == place }
    }
  }

  claim every from in before {
    if (any to in after { to.role == :band })
        and (from.role == :band or every other in before { other == from }) {
      any link in result { link.from == from and link.to.role == :band }
    }
  }

  if before.is_empty() or after.is_empty() { return [] }

  // A new place is reached from one that was just left, or else it forks off one that's kept.
  source = before.first_where(place => not after.has(place)) else before[0]
  arriving = after.map(to => Link { player, from: if before.has(to) { to } else { source }, to })

  // A place that's left leads on to a shown band if there's one, even if it leads to a hollow one
  // too, so that a straight career has a way there.
  onward = after.first_where(place => place.role == :band) else after[0]
  left = before.filter(from => not after.has(from))
  loose = left.filter(from => not arriving.any(it => it.from == from and it.to.role == onward.role))
  arriving + loose.map(from => Link { player, from, to: onward })
}

// Someone who comes in from the left edge in two bands forked out of sight, so they fork again
// here.
pub fn ties(before: [Bundle], after: [Bundle], players: [Text]) -> List<Link> {
  claim has_no_strays(before, after, result)

  players.flat_map(player => {
    kept = places_of(player, before).filter(place => places_of(player, after).has(place))
    kept.filter(to => to != kept[0]).map(to => Link { player, from: kept[0], to })
  })
}
