// The bands, as numbers to type.
import icons { Icon }
import ./bands { Band, Demand, Edge, Tenths }
import ./editor
import ./hues
import ./request { Request }
import ./words
import ./spectrum

const new_pass = Band { from: 680, to: 700, demand: :pass(80) }
const new_block = Band { from: 480, to: 500, demand: :block(4.0) }

pub view BandsPanel() {
  <section class="panel" aria-label="Bands">
    <h2>"Bands"</h2>
    if editor.asked.bands.is_empty() {
      <p class="muted">"There are no bands yet. Drag across the plot, or add one here."</p>
    }
    for i, band in editor.asked.bands key i { <BandRow index={i} band={band}/> }
    <div class="buttons">
      <button class="small" on.click={editor.add_band(new_pass)}>
        <Icon name={icons.plus}/>"Pass band"
      </button>
      <button class="small" on.click={editor.add_band(new_block)}>
        <Icon name={icons.plus}/>"Block band"
      </button>
      <button
        class="small ghost"
        disabled={editor.asked.bands.is_empty()}
        on.click={editor.set(Request { ..editor.asked, bands: [] })}
      >
        "Clear"
      </button>
    </div>
  </section>
}

view BandRow(index: Int, band: Band) {
  color = hues.color_of(band)
  name = "Band {index + 1}"

  <div class="band" style.--tint="rgb({color.red} {color.green} {color.blue})">
    <strong>{words.verb(band.demand)}</strong>
    <EdgeField
      label="{name} from"
      edge={band.from}
      on.change={editor.set_band(index, band.starting_at(value))}
    />
    <span class="hint">"–"</span>
    <EdgeField
      label="{name} to"
      edge={band.to}
      on.change={editor.set_band(index, band.ending_at(value))}
    />
    <span class="hint">"nm, ≥"</span>
    <DemandField
      name={name}
      demand={band.demand}
      on.change={editor.set_band(index, Band { ..band, demand: value })}
    />
    <button
      class="ghost icon small"
      aria-label="Remove band {index + 1}"
      on.click={editor.remove_band(index)}
    >
      <Icon name={icons.x}/>
    </button>
  </div>
}

// The field holds text, since as a number a whole edge would have ".0". Text that isn't of this
// type is refused, for the reason that `min`, `max` or `step` gives.
type EdgeText = Text where bands.read_edge(it) is not none

view EdgeField(label: Str, edge: Edge, on.change: Edge) {
  fn enter(text: Str, plus: Tenths = 0) {
    // An arrow key may come while the text is only half typed.
    typed = bands.read_edge(text) else return
    on.change((typed + plus).clamp(bands.shortest_edge, bands.longest_edge))
  }

  // Left to the browser, the arrow keys would go by tenths.
  <input
    type="number"
    min={spectrum.shortest}
    max={spectrum.longest}
    step="0.1"
    aria-label={label}
    value={EdgeText(words.tenths(edge))}
    on.change={enter(value)}
    on.keydown.up.prevent={enter(value, plus: 1)}
    on.keydown.down.prevent={enter(value, plus: -1)}
  />
}

view DemandField(name: Str, demand: Demand, on.change: Demand) {
  match demand {
    :pass(percent) => {
      <input
        type="number"
        min="1"
        max={bands.max_percent}
        aria-label="{name} least percent"
        value={percent}
        on.change={on.change(:pass(value))}
      />
      <span class="hint">"%"</span>
    }
    :block(od) => {
      <input
        type="number"
        min="0.1"
        max={bands.max_od}
        step="0.1"
        aria-label="{name} least density"
        value={od}
        on.change={on.change(:block(value))}
      />
      <span class="hint">"OD"</span>
    }
  }
}
