// One pane of the plot, with the bands and the curves on it.
import ./drags { Drag, Grip, Spot }
import ./editor
import ./gate { Gate }
import ./gestures
import ./results { Trace }
import ./scales { Scale, Span }
import ./spectrum { Curve, Wavelength }
import ./words

// A press that moves fewer pixels than this is a click, which changes nothing.
const drag_threshold = 4.0

// The panes share this, so that a second finger can't start a drag during another.
live pointer = gestures.one_pointer()

// Where the pointer went down, for as long as its press may still be a click.
var click_at: (F64, F64)? = none
var hovered: Wavelength? = none

pub view Pane(scale: Scale, span: Span) {
  // A band's grip hears a press first, and leaves word here as the press bubbles up to the pane.
  var grip = Grip.new_band

  fn start(event: PointerEvent) {
    grabbed = replace(edit @grip, :new_band)
    drag = Drag { grip: grabbed, scale, start: wavelength_of(event, span) }
    if @pointer.press(event, :drag(drag)) { @click_at = (event.x, event.y) }
  }

  <div
    class="pane pane-{scale.name}"
    on.pointerdown={start(event)}
    on.pointermove={follow(event, span)}
    on.pointerleave={@hovered = none}
    on.pointerup={@pointer.lift(event)}
    on.pointercancel={@pointer.interrupt(event)}
  >
    <Grid scale={scale} span={span}/>
    <div class="clipped">
      if results.chosen is some(trace) { <Unmeasured curve={trace.curve} span={span}/> }
      for i, band in editor.asked.bands key i {
        <Gate band={band} scale={scale} span={span} on.grab={@grip = :band(i, value)}/>
      }
      <Curves scale={scale} span={span}/>
    </div>
    for trace in results.traces { <Mark trace={trace} scale={scale} span={span}/> }
    <Crosshair scale={scale} span={span}/>
  </div>
}

// A pane that only shows one curve, from end to end.
pub view StillPane(scale: Scale, curve: Curve) {
  span = scales.whole_spectrum

  <div class="still still-{scale.name}">
    <Grid scale={scale} span={span}/>
    <Unmeasured curve={curve} span={span}/>
    <svg
      viewBox="{span.from} 0 {span.width()} 100"
      preserveAspectRatio="none"
      role="img"
      aria-label="The file's curve, on a {scale.name} scale"
    >
      <ChosenCurve curve={curve} place={0} scale={scale}/>
    </svg>
  </div>
}

fn spot_of(event: PointerEvent, span: Span) -> Spot {
  Spot {
    wavelength: span.wavelength_at(event.x * 100.0 / event.width),
    y: event.y * 100.0 / event.height,
  }
}

fn wavelength_of(event: PointerEvent, span: Span) -> Wavelength {
  spectrum.nearest_wavelength(spot_of(event, span).wavelength)
}

fn follow(event: PointerEvent, span: Span) {
  @hovered = wavelength_of(event, span)
  if not @pointer.is_source_of(event) { return }
  if @click_at is some((x, y)) and (event.x - x).hypot(event.y - y) < drag_threshold { return }
  @click_at = none
  gestures.drag_to(spot_of(event, span))
}

view Grid(scale: Scale, span: Span) {
  for wavelength in span.ticks() {
    <div class="upright" style.left="{span.x_of(wavelength)}%"></div>
  }
  for (y, label) in scale.ticks() key label {
    <div class="level" style.top="{y}%"><span>{label}</span></div>
  }
}

view Curves(scale: Scale, span: Span) {
  <svg
    viewBox="{span.from} 0 {span.width()} 100"
    preserveAspectRatio="none"
    role="img"
    aria-label="The curves of the listed filters, on a {scale.name} scale"
  >
    for trace in results.traces if not results.is_chosen(trace.listing) {
      for i, points in scale.lines(trace.curve) key i {
        <polyline class="trace-{trace.place}" points={points}/>
      }
    }
    if results.chosen is some(trace) {
      if trace.listing.members.size == 2 {
        lines = trace.listing.members.flat_map(i => scale.lines(results.stock.items[i].curve))
        for i, points in lines key i { <polyline class="member" points={points}/> }
      }
      <ChosenCurve curve={trace.curve} place={trace.place} scale={scale}/>
    }
  </svg>
}

view ChosenCurve(curve: Curve, place: Int, scale: Scale) {
  if scale.spread(curve) is some(points) { <polygon class="trace-{place}" points={points}/> }
  for i, points in scale.lines(curve) key i {
    <polyline class="chosen trace-{place}" points={points}/>
  }
}

view Unmeasured(curve: Curve, span: Span) {
  for i, (left, right) in span.unmeasured(curve) key i {
    <div class="unmeasured" style.left="{left}%" style.right="{100.0 - right}%">
      <span>"not measured"</span>
    </div>
  }
}

// Every curve is marked on the logarithmic pane. A weak spot in a passed band is marked on the
// linear one too, where there's room to see it.
view Mark(trace: Trace, scale: Scale, span: Span) {
  reading = trace.listing.weakest else return
  is_home = scale == scales.home_of(reading.demand)

  if span.has(reading.wavelength) and (is_home or scale == :log) {
    (x, y) = (span.x_of(reading.wavelength), scale.y_of(reading.density))
    <div
      class="mark trace-{trace.place}"
      class.failing={not reading.is_met()}
      class.chosen={results.is_chosen(trace.listing)}
      style.left="{x}%"
      style.top="{y}%"
    >
      if is_home and results.is_chosen(trace.listing) {
        <span class="callout" class.leftward={x > 48.0} class.upward={y > 75.0}>
          if not reading.is_met() { "Fails at " }
          "{reading.wavelength} nm · {words.measured(reading)}"
        </span>
      }
    </div>
  }
}

// Reads off the chosen curve at the wavelength under the pointer.
view Crosshair(scale: Scale, span: Span) {
  if @hovered is some(wavelength) and span.has(wavelength) {
    x = span.x_of(wavelength)
    <div class="crosshair" style.left="{x}%">
      <span class.leftward={x > 48.0}>
        "{wavelength} nm"
        if results.chosen is some(trace) { " · {readout(trace.curve, wavelength, scale)}" }
      </span>
    </div>
  }
}

fn readout(curve: Curve, wavelength: Wavelength, scale: Scale) -> Text {
  if not curve.is_measured_at(wavelength) { return "not measured" }
  (brightest, darkest) = (curve.least_at(wavelength), curve.greatest_at(wavelength))
  (low, high) = match scale {
    :linear =>
      (words.percent(spectrum.percent_of(darkest)), words.percent(spectrum.percent_of(brightest)))
    :log => (words.od(brightest), words.od(darkest))
  }

  if low == high { low } else { "{low} to {high}" }
}
