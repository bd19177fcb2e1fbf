// A band on the plot, with the grips by which it's dragged.
import ./bands { Band }
import ./drags { Part }
import ./hues
import ./scales { Scale, Span }
import ./words

// A band is drawn as the region that a curve has to stay out of.
pub view Gate(band: Band, scale: Scale, span: Span, on.grab: Part) {
  color = hues.color_of(band)

  <div
    class="gate"
    class.pass={band.demand is :pass(_)}
    class.block={band.demand is :block(_)}
    style.left="{span.x_of(band.from)}%"
    style.right="{100.0 - span.x_of(band.to)}%"
    style.--limit="{scale.y_of(band.demand.limit())}%"
    style.--tint="rgb({color.red} {color.green} {color.blue})"
  >
    if scale == scales.home_of(band.demand) {
      <div class="zone">
        for part in Part.all {
          <div class="grip grip-{part.name}" on.pointerdown={on.grab(part)}></div>
        }
        <Label band={band} span={span} on.grab={on.grab(:whole)}/>
      </div>
    }
  </div>
}

// The label is over the middle of what's in view of its band. It leans away from the nearer edge of
// the pane, which would cut off its digits.
view Label(band: Band, span: Span, on.grab) {
  (from, to) = (max(band.from, span.from), min(band.to, span.to))

  if from > to { return }

  middle = (from + to) / 2

  <span
    class="demand"
    style.left="{F64(middle - band.from) * 100.0 / F64(max(1, band.to - band.from))}%"
    style.--lean="{-span.x_of(middle)}%"
    on.pointerdown={on.grab()}
  >
    "≥ {words.asked(band.demand)}"
  </span>
}
