// Where each period lies across the page. A cable needs room to swing at every change, so a year
// with many changes is wider than a quiet one.
import ./dates
import ./lineups { Period, first_ruled_column, opening_column }

pub const padding = 14.0
const least_year = 36.0
const least_flat = 6.0
const least_swing = 40.0
const widest_swing = 84.0

// Cables run level from `flat_left` to `flat_right`, and swing between there and the next flat. In
// a margin they go on past the flat, to the chart's edge, and `reach` is from where to where.
pub data Slot { left: F64, flat_left: F64, flat_right: F64, right: F64, reach: (F64, F64) }

pub data Tick { key year: Int, left: F64, right: F64 }

pub data Axis { slots: List<Slot>, ticks: List<Tick>, width: F64 }

// The periods between one swing and the next. However the braid is posed, it all runs level there,
// so a label that fits in a lull stays on its own shape, and clear of the others.
data Lull { first: Int, last: Int }

// One of the lulls that the periods from `first` to `last` are in has to hold a label this wide.
pub data Need { first: Int, last: Int, width: F64 }

// The axis is stretched to fill `available`, and runs past it if it has to.
pub fn measure(periods: [Period], needs: [Need], available: F64) -> Axis {
  if periods.is_empty() { return Axis { slots: [], ticks: [], width: available } }
  swings = List.filled_by(periods.size + 1, at => swing_before(periods, at))
  widths = least_widths(swings, needs)

  // Only what's under the ruler is stretched, and not the opening month or a closing margin.
  end = if periods[periods.size - 1].is_margin { periods.size - 1 } else { periods.size }
  stubs = widths[opening_column] + widths[end..].sum()
  stretch = max(1.0, (available - 2.0 * padding - stubs) / widths[first_ruled_column..end].sum())

  var slots = List<Slot>(), left = padding
  for at, least in widths {
    right = left + if first_ruled_column <= at < end { least * stretch } else { least }
    flat_left = left + half_swing(swings, at, end, stretch)
    flat_right = right - half_swing(swings, at + 1, end, stretch)
    reach = if not periods[at].is_margin {
      (flat_left, flat_right)
    } else if at == opening_column {
      (0.0, flat_right)
    } else {
      (flat_left, right + padding)
    }

    slots.push(Slot { left, flat_left, flat_right, right, reach })
    left = right
  }

  Axis { slots, ticks: ticks_for(periods[..end], slots), width: left + padding }
}

// A cable may fork as it leaves the opening month, even if nothing changes there.
fn swing_before(periods: [Period], at: Int) -> F64 {
  if not first_ruled_column <= at < periods.size { return 0.0 }
  may_swing = at == first_ruled_column or not periods[at - 1].looks_like(periods[at])
  if may_swing { least_swing } else { 0.0 }
}

// A swing at either end of the ruler lies half in a column that isn't stretched, so nor is it.
fn half_swing(swings: [F64], at: Int, end: Int, stretch: F64) -> F64 {
  if at <= first_ruled_column or at == end {
    swings[at] / 2.0
  } else {
    min(swings[at] * stretch, widest_swing) / 2.0
  }
}

// No swing reaches the middle of a period, so the bundles under a year's number are that year's.
fn least_widths(swings: [F64], needs: [Need]) -> List<F64> {
  var widths = List.filled_by(swings.size - 1, at => {
    max(least_year, least_flat + max(swings[at], swings[at + 1]))
  })

  // Those with the least choice go first, since the others can often share the room that they make.
  lulls = lulls_between(swings)
  for need in needs.sorted_by(it => it.last - it.first) {
    choices = lulls.filter(it => it.first <= need.last and need.first <= it.last)
    lull = choices.max_by(it => it.room(widths, swings)) else panic("every period is in a lull")
    share = max(0.0, need.width - lull.room(widths, swings)) / F64(lull.last - lull.first + 1)
    for at in lull.first..=lull.last { widths[at] += share }
  }

  widths
}

fn lulls_between(swings: [F64]) -> List<Lull> {
  var lulls = List<Lull>()
  for at in 0..swings.size - 1 {
    if at == 0 or swings[at] > 0.0 { lulls.push(Lull { first: at, last: at }) }
    lulls[lulls.size - 1].last = at
  }

  lulls
}

fn Lull.room(self, widths: [F64], swings: [F64]) -> F64 {
  widths[@first..@last + 1].sum() - (swings[@first] + swings[@last + 1]) / 2.0
}

fn ticks_for(periods: [Period], slots: [Slot]) -> List<Tick> {
  var ticks = Map<Int, Tick>()
  for at in first_ruled_column..periods.size {
    (year, slot) = (dates.year_of(periods[at].first), slots[at])
    ticks.get_or_insert(year, Tick { year, left: slot.left, right: slot.right }).right = slot.right
  }

  ticks.values()
}

pub fn Axis.year_at(self, x: F64) -> Int? {
  @ticks.first_where(it => it.left <= x < it.right)?.year
}
