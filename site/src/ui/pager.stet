// Says how many stages are out of view, and has buttons that scroll to them.
import icons { Icon }
import page { Rect }
import ../bill { Act }
import ./scrolling

// Boxes are measured in fractions of a pixel, but scrolled by whole ones.
const slack = 1.0

type Side = left | right

// A stage that reaches `past` one side of the frame by that many pixels.
data Cut { side: Side, past: F64, width: F64 }

pub view Pager(acts: List<Act>, scrolled: F64) {
  var cut_sides: List<Side> = []
  var out_of_view = 0

  task watch_stages {
    restart on acts, scrolled

    await next_draw()
    await page.watch_rect("#stages", found => {
      frame = found else return
      cuts = stage_boxes(acts.size).map(stage => cuts_of(stage, frame))
      @out_of_view = cuts.count(own => not own.is_empty())
      @cut_sides = cuts.flat_map(own => own.map(cut => cut.side))
    })
  }

  if @out_of_view > 0 {
    <div class="pager">
      <Arrow side={:left} has_more={@cut_sides.has(:left)} on.press={turn(:left, acts.size)}/>
      "{@out_of_view} out of view"
      <Arrow side={:right} has_more={@cut_sides.has(:right)} on.press={turn(:right, acts.size)}/>
    </div>
  }
}

// It isn't `disabled` at the end of the row, since it would then lose the keyboard's focus.
view Arrow(side: Side, has_more: Bool, on.press) {
  <button
    class="icon small"
    aria-label="Show stages to the {side.name}"
    aria-disabled={not has_more}
    on.click={on.press()}
  >
    <Icon name={if side == :left { icons.chevron_left } else { icons.chevron_right }}/>
  </button>
}

// Brings the nearest stage that's cut on this side across to the other, so that none is skipped.
fn turn(side: Side, count: Size) {
  frame = page.rect("#stages") else return
  stages = stage_boxes(count)
  cuts = stages.flat_map(stage => cuts_of(stage, frame)).filter(cut => cut.side == side)
  nearest = cuts.min_by(cut => cut.past) else return
  across = frame.width + nearest.past - nearest.width

  // One that's there already is wider than the frame, and is shown a part at a time.
  step = if across > slack { across } else { min(nearest.past, frame.width) }
  offset = frame.x - stages[0].x + if side == :left { -step } else { step }
  Window.scroll("stages", scrolling.pixels(offset), 0)
}

fn stage_boxes(count: Size) -> List<Rect> {
  List.filled_by(count, i => i + 1).filter_map(n => page.rect("#stages > :nth-child({n})"))
}

fn cuts_of(stage: Rect, frame: Rect) -> List<Cut> {
  width = stage.width
  left = Cut { side: :left, past: frame.x - stage.x, width }
  right = Cut { side: :right, past: stage.x + width - frame.x - frame.width, width }
  [left, right].filter(cut => cut.past > slack)
}
