// One pane of the plot, with the bands and the curves on it.
import ./bands { Band }
import ./editor
import ./hues
import ./results { Trace }
import ./scales { Scale, Span }
import ./words

pub view Pane(scale: Scale, span: Span) {
  <div class="pane pane-{scale.name}">
    <Grid scale={scale} span={span}/>
    <div class="clipped">
      for i, band in editor.asked.bands key i { <Gate band={band} scale={scale} span={span}/> }
      <Curves scale={scale} span={span}/>
    </div>
    for trace in results.traces { <Mark trace={trace} scale={scale} span={span}/> }
  </div>
}

view Grid(scale: Scale, span: Span) {
  for wavelength in span.ticks() {
    <div class="upright" style.left="{span.x_of(wavelength)}%"></div>
  }
  for (y, label) in scale.ticks() key label {
    <div class="level" style.top="{y}%"><span>{label}</span></div>
  }
}

// A band is drawn as the region that a curve has to stay out of.
view Gate(band: Band, scale: Scale, span: Span) {
  color = hues.color_of(band)

  <div
    class="gate"
    class.pass={band.demand is :pass(_)}
    class.block={band.demand is :block(_)}
    style.left="{span.x_of(band.from)}%"
    style.right="{100.0 - span.x_of(band.to)}%"
    style.--limit="{scale.y_of(band.demand.limit())}%"
    style.--tint="rgb({color.red} {color.green} {color.blue})"
  >
    if scale == scales.home_of(band.demand) {
      <div class="zone"><span class="demand">"≥ {words.asked(band.demand)}"</span></div>
    }
  </div>
}

view Curves(scale: Scale, span: Span) {
  <svg
    viewBox="{span.from} 0 {span.width()} 100"
    preserveAspectRatio="none"
    role="img"
    aria-label="The curves of the listed filters, on a {scale.name} scale"
  >
    for trace in results.traces if not results.is_chosen(trace.listing) {
      <polyline class="trace-{trace.place}" points={scale.points(trace.curve)}/>
    }
    if results.chosen is some(trace) {
      <polyline class="chosen trace-{trace.place}" points={scale.points(trace.curve)}/>
    }
  </svg>
}

// Every curve is marked on the logarithmic pane. A weak spot in a passed band is marked on the
// linear one too, where there's room to see it.
view Mark(trace: Trace, scale: Scale, span: Span) {
  reading = trace.listing.weakest else return
  is_home = scale == scales.home_of(reading.demand)

  if span.has(reading.wavelength) and (is_home or scale == :log) {
    (x, y) = (span.x_of(reading.wavelength), scale.y_of(reading.density))
    <div
      class="mark trace-{trace.place}"
      class.chosen={results.is_chosen(trace.listing)}
      style.left="{x}%"
      style.top="{y}%"
    >
      if is_home and results.is_chosen(trace.listing) {
        <span class="callout" class.leftward={x > 55.0} class.upward={y > 75.0}>
          "{reading.wavelength} nm · {words.measured(reading)}"
        </span>
      }
    </div>
  }
}
