// Scrolls a chart that's larger than its box, without moving the page.
import page { Rect }

const margin = 60.0

pub fn show_year(year: Int) {
  bring_into_view(".tick[data-year='{year}']", moves_down: false)
}

// Brings the first shape that matches to the middle, unless it's in view already.
pub action bring_into_view(selector: Text, moves_down: Bool = true) {
  overlap if running

  await next_draw()
  show(page.rect(selector) else return, moves_down)
}

// `part` is measured from the braid's own corner.
pub fn show_part(part: Rect) {
  braid = page.rect("#braid") else return
  show(Rect { ..part, x: braid.x + part.x, y: braid.y + part.y }, true)
}

fn show(shape: Rect, moves_down: Bool) {
  frame = page.rect("#chart") else return
  canvas = page.rect("#canvas") else return
  across = shift(shape.x - frame.x, shape.width, frame.width)
  down = if moves_down { shift(shape.y - frame.y, shape.height, frame.height) } else { 0.0 }
  Window.scroll("chart", pixels(frame.x - canvas.x + across), pixels(frame.y - canvas.y + down))
}

fn shift(start: F64, size: F64, room: F64) -> F64 {
  is_in_view = start + size > margin and start < room - margin
  if is_in_view { 0.0 } else { start - max(margin, (room - size) / 2.0) }
}

pub fn pixels(distance: F64) -> Int { distance.round().to_int_clamped(0, Int.max_value()) }
