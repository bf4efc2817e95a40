// A chart whose curve can be dragged by its points, or slid sideways by its line.
import browser
import ./bench
import ./chart { Chart, Layer }
import ./curve { Curve, Point }
import ./dragging { Grip, dragged, nudged, with_point }
import ./mill { Part }
import ./plot { Scale, size_at, x_of }
import ./point_tools { PointTools, focus_point_tools }
import ./units { as_percent }

// A press has to move this many pixels to be a drag, so that a click changes nothing.
const slack = 3.0

// Each move is worked out from `start`, so points that were pushed aside spring back.
data Drag { grip: Grip, start: Curve, pointer: Int, x: F64, y: F64, has_moved: Bool = false }

pub view CurveEditor(part: Part, curve: Curve, line: Curve, scale: Scale, children: view()) {
  var drag: Drag? = none
  var selected: Size? = none
  live path = plot.line(line, scale)

  fn grab(grip: Grip, event: PointerEvent) {
    if event.button != 0 or bench.drafted_part is not none { return }
    bench.keep_in_loop(part)
    await finish_typing()

    // `curve` is the one that was last drawn, which doesn't have what was just typed.
    start = copy bench.mill.curve_of(part) else return
    @drag = Drag { grip, start, pointer: event.id, x: event.client_x, y: event.client_y }
    if grip is :point(index) { @selected = index }
    bench.set_draft(part, start)
  }

  fn is_dragging(event: PointerEvent) -> Bool {
    bench.drafted_part == part and @drag?.pointer == event.id
  }

  fn follow(event: PointerEvent) {
    if not is_dragging(event) { return }
    held = copy @drag else return
    (right, up) = (event.client_x - held.x, held.y - event.client_y)
    if not held.has_moved and right.hypot(up) < slack { return }
    @drag = Drag { ..held, has_moved: true }
    (across, rise) = (right / event.width * 100.0, up / event.height * 100.0)
    bench.set_draft(part, dragged(held.start, held.grip, scale, across, rise))
  }

  fn press(index: Size, event: KeyEvent) {
    if event.key is "Delete" | "Backspace" { return remove_point(index) }
    if event.alt or event.ctrl or event.meta { return }
    grip: Grip = if event.shift { :line } else { :point(index) }
    bench.reshape(part, nudged(curve, grip, scale, event.key) else return)
    event.prevent_default()
  }

  fn add_point(x: F64) {
    var changed = copy curve
    size = size_at(x)
    index = changed.add(size)
    changed.move(index, Point { size, share: line.at(size) })
    @selected = index
    bench.reshape(part, changed)
  }

  fn remove_point(index: Size) {
    var changed = copy curve
    changed.remove(index)
    @selected = min(index, changed.points.size - 1)
    bench.reshape(part, changed)
  }

  <Chart
    on.dblclick={add_point(event.x / event.width * 100.0)}
    on.pointermove={follow(event)}
    on.pointerup={if is_dragging(event) { bench.keep_draft() }}
    on.pointercancel={if is_dragging(event) { bench.drop_draft() }}
  >
    children()
    <Layer>
      <path class="grip" d={@path} on.pointerdown={await grab(:line, event)} on.pointermove={}/>
      <path class="line" d={@path}/>
    </Layer>
    for index, point in curve.points key index {
      <Handle
        point={point}
        scale={scale}
        aria-current={@selected == index}
        on.focus={@selected = index}
        on.keydown={press(index, event)}
        // Tab would select each of the later points on its way to the tools.
        on.keydown.enter.prevent={focus_point_tools(scale)}
        on.dblclick={event.stop_propagation()}
        on.pointerdown={await grab(:point(index), event)}
        on.pointermove={}
      />
    }
  </Chart>
  <div class="tools" tabindex="-1">
    if @selected is some(index) and curve.points.get(index) is some(point) {
      <PointTools
        key={index}
        point={point}
        scale={scale}
        can_remove={curve.can_lose_point()}
        on.move={bench.reshape(part, with_point(curve, index, value))}
        on.add={add_point((x_of(point.size) + x_of(curve.size_after(point.size))) / 2.0)}
        on.remove={remove_point(index)}
      />
      <p class="hint keys">"Arrows move it. Enter to type."</p>
    } else {
      <p class="hint">
        "Drag a point to shape the curve, or the line to slide it. Double-click to add a point."
      </p>
    }
  </div>
}

// A field hands over its entry when it loses the focus, which a finger doesn't take as it lands.
fn finish_typing() {
  if document.active_element is some(focused) { focused.blur() }
  await next_draw()
}

view Handle(point: Point, scale: Scale, ...button) {
  live reading = "{point.size} µm, {as_percent(scale.convert(point.share))}% {scale.word}"

  <button
    class="plain handle"
    aria-label={@reading}
    style.left="{x_of(point.size)}%"
    style.top="{scale.y_of(point.share)}%"
    ...
  ></button>
}
