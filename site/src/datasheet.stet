// The chosen row in full: its filters, how it does in each band, and the tilts that it can take.
import browser
import icons { Icon }
import ./bands { Band }
import ./editor
import ./filters { Filter }
import ./marks { Mine, NotMeasured }
import ./optics
import ./results { Trace }
import ./spectrum { Curve, Density }
import ./tolerance
import ./weakest
import ./words

pub view Datasheet(trace: Trace) {
  live parts = trace.listing.members.map(i => results.stock.items[i].filter)

  <section class="panel datasheet trace-{trace.place}" aria-label="Datasheet">
    <h2>{trace.listing.name}</h2>
    <ul class="parts">
      for i, part in @parts key i { <Part part={part}/> }
    </ul>
    if trace.listing.fit.problem is some(problem) { <p class="missed">"{problem}."</p> }
    if @parts.size == 2 {
      <p class="hint">"The dashed curves show each of the two by itself."</p>
    }
    if trace.has_mine {
      <p class="hint">
        "The plot shows the brightest and the darkest, and is hatched where your file has no data."
      </p>
    }
    if not editor.asked.bands.is_empty() {
      <ul class="checks" aria-label="The worst value in each band">
        for i, band in editor.asked.bands key i { <Check band={band} curve={trace.curve}/> }
      </ul>
      <Tilts parts={@parts}/>
    }
    <button class="small" on.click={download(trace)}>
      <Icon name={icons.download}/>"Download the curve as CSV"
    </button>
  </section>
}

view Part(part: Filter) {
  <li>
    <strong class.typed={part.is_mine()}>{part.code}</strong>
    " "
    if part.is_mine() { <Mine/>" " }
    <span class="muted">
      "{part.source.make().label}, {part.thickness} mm, ${part.price.with_commas()}"
    </span>
  </li>
}

view Check(band: Band, curve: Curve) {
  reading = weakest.in_band(band, curve)

  <li>
    if reading.is_met() {
      <span class="met" role="img" aria-label="Met"><Icon name={icons.check}/></span>
    } else {
      <span class="missed" role="img" aria-label="Failed"><Icon name={icons.x}/></span>
    }
    <span>"{words.verb(band.demand)} {words.range(band)}"</span>
    <span class="worst">
      <strong>{words.measured(reading)}</strong>
      <span class="muted">" at {reading.wavelength} nm"</span>
      <NotMeasured curve={curve} at={reading.wavelength}/>
    </span>
  </li>
}

view Tilts(parts: List<Filter>) {
  live sweep = tolerance.Sweep(parts.map(part => part.source))
  live working = @sweep.working_tilts(editor.asked.bands)

  <div class="tolerance">
    <p id="tolerance">{tolerance.sentence(@working)}</p>
    <div class="degrees hint" aria-hidden="true">
      <span>"0°"</span>
      for tilt in 0..=optics.max_tilt {
        <i class.works={@working.has(tilt)} class.current={tilt == editor.asked.tilt}></i>
      }
      <span>"{optics.max_tilt}°"</span>
    </div>
  </div>
}

fn download(trace: Trace) {
  columns = if trace.has_mine {
    "least_optical_density,greatest_optical_density"
  } else {
    "optical_density"
  }

  var text = "wavelength_nm,{columns}\n"
  for wavelength in spectrum.shortest..=spectrum.longest {
    text.add("{wavelength},{in_full(trace.curve.least_at(wavelength))}")
    if trace.has_mine { text.add(",{in_full(trace.curve.greatest_at(wavelength))}") }
    text.add("\n")
  }

  Files.download(File([text], "{trace.listing.code} at {editor.asked.tilt} degrees.csv"))
}

fn in_full(density: Density) -> Text { spectrum.od_of(density).to_fixed(4) }
