// When a founder of a new band has moved there from an old one.
import ./runs { Span }

// Leaving one band and founding another are one move if they're at most this many months apart.
// They may overlap by as much, since "until 1984" and "from 1984" both take in that whole year.
const move_window = 12

// Which of a founder's stays in an old band they left for `begun`, their first in the new one. It's
// none if that was no move, as with a side project, which doesn't outlast the old stay.
pub fn stay_left(stays: [Span], begun: Span) -> Span? {
  claim if result is some(left) {
    is_latest_before(left, stays, begun) and gives_way(left, begun)
  }

  claim if result is none and stays.any(stay => stay.from < begun.from) {
    any stay in stays {
      is_latest_before(stay, stays, begun) and not gives_way(stay, begun)
    }
  }

  left = try stays.filter(stay => stay.from < begun.from).max_by(stay => stay.from)
  if (left.to - begun.from).abs() <= move_window and left.to < begun.to { left } else { none }
}

spec fn is_latest_before(stay: Span, stays: [Span], begun: Span) -> Bool {
  stays.has(stay)
    and stay.from < begun.from
    and every other in stays { not stay.from < other.from < begun.from }
}

spec fn gives_way(stay: Span, begun: Span) -> Bool {
  begun.from - 12 <= stay.to <= begun.from + 12 and begun.to > stay.to
}

// Going back to the old band neither makes a move nor takes one away.
pub proof fn going_back_changes_nothing(stays: [Span], more: [Span], later: Span, begun: Span) {
  require more == stays + [later] and later.from >= begun.from
  claim stay_left(more, begun) == stay_left(stays, begun)
}
