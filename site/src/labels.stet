// Finds room on the chart for the names of bands and players, and for the tags of turning points.
import ./axis { Need, Slot }
import ./drawing { Drawing, Sleeve, Strand }
import ./lineups { Period }
import ./ribbons { Stretch }
import ./spelling { is_name }
import ./story { Event, Kind }
import ./words { are_initials_of, is_first_name_of }

// The sizes of type in ui/chart.css. A band's is a little over, since its typeface runs wider.
const band_size = 13.5
const player_size = 10.0

// A tag is in spaced capitals, each about this wide.
const tag_letter = 6.6
const longest_band_name = 30

// The shortest stay still has room for a name such as Ann, since a lone initial says little.
const least_stay = 26.0

pub data Label { text: Text, x: F64, y: F64 }

pub data Tag { kind: Kind, x: F64, y: F64, width: F64 }

// The kinds of turning point that a sleeve has, with any split last.
pub fn kinds_on(sleeve: Sleeve, periods: [Period], events: [Event]) -> List<Kind> {
  require 0 <= sleeve.ribbon.first <= sleeve.ribbon.last() < periods.size
  claim every kind: Kind {
    result.has(kind) == any event in events {
      event.kind == kind
        and event.band == sleeve.band
        and periods[sleeve.ribbon.first].first <= event.month <= periods[sleeve.ribbon.last()].last
    }
  }

  (from, to) = (periods[sleeve.ribbon.first].first, periods[sleeve.ribbon.last()].last)
  own = events.filter(event => event.band == sleeve.band and from <= event.month <= to)
  Set.of(own.map(event => event.kind)).keys().sorted_by(kind => kind == :split)
}

// The room that the axis has to leave for all of a drawing's labels.
pub fn needs_of(drawn: Drawing, periods: [Period], events: [Event]) -> List<Need> {
  stays = drawn.strands.filter(strand => strand.kind == :solid)
  drawn.sleeves.flat_map(sleeve => sleeve_needs(sleeve, kinds_on(sleeve, periods, events)))
    + stays.map(stay_need)
}

// A name can go anywhere along its sleeve. Tags go at its two ends, which may be in the same lull.
fn sleeve_needs(sleeve: Sleeve, kinds: [Kind]) -> List<Need> {
  (first, last) = sleeve.ribbon.columns()
  opening = kinds.filter(kind => kind != :split).sum(tag_width)
  closing = kinds.filter(kind => kind == :split).sum(tag_width)
  [
    Need { first, last: first, width: opening },
    Need { first: last, last, width: closing },
    Need { first, last, width: max(name_width(sleeve), opening + closing) },
  ]
}

fn stay_need(strand: Strand) -> Need {
  (first, last) = strand.ribbon.columns()
  width = max(least_stay, width_of(words.initials(strand.player), player_size))
  Need { first, last, width }
}

pub fn band_names(sleeve: Sleeve, slots: [Slot]) -> List<Label> {
  text = words.shortened(sleeve.band, longest_band_name)
  with_room(sleeve.ribbon.stretches(slots), name_width(sleeve))
    .map(stretch => { Label { text, x: stretch.left, y: stretch.top } })
}

// As much of the player's name as there's room to print along the strand.
pub fn player_names(strand: Strand, slots: [Slot]) -> List<Label> {
  claim result.is_empty() == (strand.kind != :solid)
  claim every label in result { stands_for(label.text, strand.player) }

  if strand.kind != :solid { return [] }
  stretches = with_room(strand.ribbon.stretches(slots), width_of(strand.player, player_size))
  stretches.map(stretch => {
    text = name_within(strand.player, stretch.right - stretch.left)
    Label { text, x: stretch.left, y: stretch.top }
  })
}

spec fn stands_for(text: Text, player: Text) -> Bool {
  (text == player or is_first_name_of(text, player) or are_initials_of(text, player))
    and if is_name(player) { text.size > 0 }
}

// The axis has left room for the initials.
fn name_within(player: Text, room: F64) -> Text {
  claim stands_for(result, player)

  names = [player, words.first_name(player)]
  names.first_where(name => width_of(name, player_size) <= room) else words.initials(player)
}

// Tags hang from the sleeve's lower edge: a split at its end, and the others at its start.
pub fn tags(sleeve: Sleeve, kinds: [Kind], slots: [Slot]) -> List<Tag> {
  claim result.map(tag => tag.kind) == kinds

  bottoms = sleeve.ribbon.bottoms
  List.filled_by(kinds.size, i => {
    (kind, width) = (kinds[i], tag_width(kinds[i]))
    if kind == :split {
      x = slots[sleeve.ribbon.last()].flat_right - width
      Tag { kind, x, y: bottoms[bottoms.size - 1], width }
    } else {
      x = slots[sleeve.ribbon.first].flat_left + kinds[..i].sum(earlier => tag_width(earlier))
      Tag { kind, x, y: bottoms[0], width }
    }
  })
}

// The stretches that are wide enough, or else just the widest.
fn with_room(stretches: [Stretch], width: F64) -> List<Stretch> {
  wide = stretches.filter(it => it.right - it.left >= width)
  if not wide.is_empty() { return wide }
  [stretches.max_by(it => it.right - it.left) else panic("a ribbon has a column")]
}

fn name_width(sleeve: Sleeve) -> F64 {
  width_of(words.shortened(sleeve.band, longest_band_name), band_size)
}

fn tag_width(kind: Kind) -> F64 { F64(kind.label.size) * tag_letter + 14.0 }

fn width_of(text: Str, size: F64) -> F64 {
  var ems = 0.0
  for letter in text.chars { ems += letter_width(letter) }
  ems * size + 4.0
}

// Text isn't measured. These are generous widths for bold letters, as shares of the type's size.
table letter_width(letter: Char) -> F64 {
  ' ' or 'i' or 'j' or 'l' or 'I' or '.' => 0.32
  'f' or 'r' or 't' or '-'               => 0.42
  'm' or 'w' or 'M' or 'W'               => 0.96
  'a'..='z' or '0'..='9' or 'à'..='ÿ'    => 0.62
  '!'..='~' or 'α'..='ω' or 'а'..='я'    => 0.78
  else                                   => 1.05
}
