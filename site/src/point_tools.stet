import ./curve { Point }
import ./plot { Scale }
import ./units { as_percent, as_share }

// The fields and buttons for the selected point of a curve.
pub view PointTools(
  point: Point,
  scale: Scale,
  can_remove: Bool,
  on.move: Point,
  on.add,
  on.remove,
) {
  <span class="input">
    <input
      inputmode="numeric"
      aria-label="Size"
      value={point.size}
      on.change={on.move(Point { ..point, size: value })}
    />
    <span>"µm"</span>
  </span>
  <span class="input">
    <input
      inputmode="decimal"
      aria-label={scale.label}
      value={as_percent(scale.convert(point.share))}
      on.change={on.move(Point { ..point, share: scale.convert(as_share(value)) })}
    />
    <span>"%"</span>
  </span>
  <button class="ghost small" on.click={on.add()}>"Add point"</button>
  <button class="ghost small" disabled={not can_remove} on.click={on.remove()}>
    "Remove point"
  </button>
}
