import ./curve { Point }
import ./number_fields { PercentField, SizeField }
import ./plot { Scale }
import ./units { as_percent, as_share }

// The fields and buttons for the selected point of a curve.
pub view PointTools(
  point: Point,
  scale: Scale,
  can_remove: Bool,
  on.move: Point,
  on.add,
  on.remove,
) {
  <div class="place">
    <SizeField
      id="size-{scale.name}"
      label="Size"
      size={point.size}
      on.enter={on.move(Point { ..point, size: value })}
    />
    <PercentField
      label={scale.label}
      percent={as_percent(scale.convert(point.share))}
      on.enter={on.move(Point { ..point, share: scale.convert(as_share(value)) })}
    />
  </div>
  <button class="ghost small" on.click={on.add()}>"Add point"</button>
  <button class="ghost small" disabled={not can_remove} on.click={on.remove()}>
    "Remove point"
  </button>
}

pub fn focus_point_tools(scale: Scale) { Window.focus("size-{scale.name}") }
