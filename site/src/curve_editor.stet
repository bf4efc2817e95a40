// A chart whose curve can be dragged by its points, or slid sideways by its line.
import ./bench
import ./chart { Chart, Layer }
import ./curve { Curve, Point }
import ./dragging { Grip, dragged }
import ./figures
import ./mill { Part }
import ./plot { Scale, x_of }

// A press has to move this many pixels to be a drag, so that a click changes nothing.
const slack = 3.0

// Each move is worked out from `start`, so points that were pushed aside spring back.
data Drag { grip: Grip, start: Curve, pointer: Int, x: F64, y: F64, has_moved: Bool = false }

pub view CurveEditor(part: Part, curve: Curve, line: Curve, scale: Scale, children: view()) {
  var drag: Drag? = none
  live path = plot.line(line, scale)

  fn grab(grip: Grip, event: PointerEvent) {
    if event.button != 0 or bench.drafted_part is not none { return }
    @drag = Drag { grip, start: curve, pointer: event.id, x: event.client_x, y: event.client_y }
    bench.set_draft(part, curve)
  }

  fn is_dragging(event: PointerEvent) -> Bool {
    bench.drafted_part == part and @drag?.pointer == event.id
  }

  fn follow(event: PointerEvent) {
    if not is_dragging(event) { return }
    held = copy @drag else return
    (right, up) = (event.client_x - held.x, held.y - event.client_y)
    if not held.has_moved and right.hypot(up) < slack { return }
    @drag = Drag { ..held, has_moved: true }
    (across, rise) = (right / event.width * 100.0, up / event.height * 100.0)
    bench.set_draft(part, dragged(held.start, held.grip, scale, across, rise))
  }

  <Chart
    on.pointermove={follow(event)}
    on.pointerup={if is_dragging(event) { bench.keep_draft() }}
    on.pointercancel={if is_dragging(event) { bench.drop_draft() }}
  >
    children()
    <Layer>
      <path class="grip" d={@path} on.pointerdown={grab(:line, event)} on.pointermove={}/>
      <path class="line" d={@path}/>
    </Layer>
    for index, point in curve.points key index {
      <Handle
        point={point}
        scale={scale}
        on.pointerdown={grab(:point(index), event)}
        on.pointermove={}
      />
    }
  </Chart>
}

view Handle(point: Point, scale: Scale, ...button) {
  live reading = "{point.size} µm, {figures.percent(scale.convert(point.share))} {scale.word}"

  <button
    class="plain handle"
    aria-label={@reading}
    style.left="{x_of(point.size)}%"
    style.top="{scale.y_of(point.share)}%"
    ...
  ></button>
}
