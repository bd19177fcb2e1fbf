// A band on the plot, with the grips by which it's dragged.
import ./bands { Band }
import ./drags { Part }
import ./hues
import ./scales { Scale, Span }
import ./words

// A band is drawn as the region that a curve has to stay out of.
pub view Gate(band: Band, scale: Scale, span: Span, on.grab: Part) {
  color = hues.color_of(band)
  center = span.x_of((band.from + band.to) / 2)

  <div
    class="gate"
    class.pass={band.demand is :pass(_)}
    class.block={band.demand is :block(_)}
    class.at-left={center < 10.0}
    class.at-right={center > 90.0}
    style.left="{span.x_of(band.from)}%"
    style.right="{100.0 - span.x_of(band.to)}%"
    style.--limit="{scale.y_of(band.demand.limit())}%"
    style.--tint="rgb({color.red} {color.green} {color.blue})"
  >
    if scale == scales.home_of(band.demand) {
      <div class="zone">
        for part in Part.all {
          <div class="grip grip-{part.name}" on.pointerdown={on.grab(part)}></div>
        }
        <span class="demand" on.pointerdown={on.grab(:whole)}>"≥ {words.asked(band.demand)}"</span>
      </div>
    }
  </div>
}
