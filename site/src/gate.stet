// A band on the plot, with the grips by which it's dragged.
import ./bands { Band }
import ./drags { Part }
import ./hues
import ./scales { Scale, Span }
import ./words

// A band is drawn as the region that a curve has to stay out of.
pub view Gate(band: Band, scale: Scale, span: Span, on.grab: Part) {
  color = hues.color_of(band)

  <div
    class="gate"
    class.pass={band.demand is :pass(_)}
    class.block={band.demand is :block(_)}
    style.left="{span.x_at(F64(band.from))}%"
    style.right="{100.0 - span.x_at(F64(band.to))}%"
    style.--limit="{scale.y_of(band.demand.limit())}%"
    style.--tint="rgb({color.red} {color.green} {color.blue})"
  >
    if scale == scales.home_of(band.demand) {
      <div class="zone">
        for part in Part.all {
          <div class="grip grip-{part.name}" on.pointerdown={on.grab(part)}></div>
        }
        <Label band={band} span={span} on.grab={on.grab(:whole)}/>
      </div>
    }
  </div>
}

// The label is over the middle of what's in view of its band. It leans away from the nearer edge of
// the pane, which would cut off its digits.
view Label(band: Band, span: Span, on.grab) {
  (left, right) = (F64(band.from), F64(band.to))
  (from, to) = (max(left, F64(span.from)), min(right, F64(span.to)))

  if from > to { return }

  middle = (from + to) / 2.0

  <span
    class="demand"
    style.left="{(middle - left) * 100.0 / max(0.1, right - left)}%"
    style.--lean="{-span.x_at(middle)}%"
    on.pointerdown={on.grab()}
  >
    "≥ {words.asked(band.demand)}"
  </span>
}
