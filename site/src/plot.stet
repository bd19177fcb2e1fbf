// The plot, which has the spectrum between its two panes.
import ./hues
import ./pane { Pane, StillPane }
import ./scales { Span }
import ./spectrum { Curve }
import ./zoom { Zoom }

pub view Plot() {
  span = zoom.span

  <section class="panel plot" aria-label="Transmission curves">
    <header>
      <p class="caption">
        <strong>"Pass this"</strong>
        <span class="hint">"Drag across the upper plot to mark light to keep."</span>
      </p>
      <Zoom/>
    </header>
    <Pane scale={:linear} span={span}/>
    <Spectrum span={span}/>
    <Pane scale={:log} span={span}/>
    <p class="caption">
      <strong>"Block that"</strong>
      <span class="hint">
        "Drag across the lower plot. Each unit of optical density (OD) cuts the light to a tenth. "
        "A ring marks where a curve is weakest."
      </span>
    </p>
  </section>
}

// A curve in a small plot of its own, before its filter is added.
pub view Preview(curve: Curve) {
  <div class="preview">
    <StillPane scale={:linear} curve={curve}/>
    <Spectrum span={scales.whole_spectrum} gradient="preview-rainbow"/>
    <StillPane scale={:log} curve={curve}/>
  </div>
}

view Spectrum(span: Span, gradient: Literal = "rainbow") {
  <div class="spectrum">
    <svg viewBox="{span.from} 0 {span.width()} 1" preserveAspectRatio="none" aria-hidden="true">
      <linearGradient id={gradient}>
        for wavelength in spectrum.shortest..=spectrum.longest by 10 {
          color = hues.color_at(wavelength)
          <stop
            offset="{scales.whole_spectrum.x_of(wavelength)}%"
            stop-color="rgb({color.red} {color.green} {color.blue})"
          />
        }
      </linearGradient>
      <rect
        x={spectrum.shortest}
        width={scales.whole_spectrum.width()}
        height="1"
        fill="url(#{gradient})"
      />
    </svg>
    <span class="unit">"nm"</span>
    for wavelength in span.ticks() {
      <span class="tick" style.left="{span.x_of(wavelength)}%">"{wavelength}"</span>
    }
  </div>
}
