// The bands, as numbers to type.
import icons { Icon }
import ./bands { Band }
import ./editor
import ./hues
import ./numbers { Tenths }
import ./request_field { RequestField }
import ./words

const new_pass = Band { from: 680, to: 700, demand: :pass(80) }
const new_block = Band { from: 480, to: 500, demand: :block(4.0) }

pub view BandsPanel() {
  <section class="panel" aria-label="Bands">
    <h2>"Bands"</h2>
    if editor.asked.bands.is_empty() {
      <p class="muted">"There are no bands yet. Drag across the plot, or add one here."</p>
    }
    for i, band in editor.asked.bands key i { <BandRow index={i} band={band}/> }
    <div class="buttons">
      <button class="small" on.click={editor.add_band(new_pass)}>
        <Icon name={icons.plus}/>"Pass band"
      </button>
      <button class="small" on.click={editor.add_band(new_block)}>
        <Icon name={icons.plus}/>"Block band"
      </button>
      <button
        class="small ghost"
        disabled={editor.asked.bands.is_empty()}
        on.click={editor.clear_bands()}
      >
        "Clear"
      </button>
    </div>
  </section>
}

view BandRow(index: Int, band: Band) {
  color = hues.color_of(band)

  <div class="band" style.--tint="rgb({color.red} {color.green} {color.blue})">
    <strong>{words.verb(band.demand)}</strong>
    <RequestField field={:from(index)} number={band.from}/>
    <span class="hint">"–"</span>
    <RequestField field={:to(index)} number={band.to}/>
    <span class="hint">"nm, ≥"</span>
    match band.demand {
      :pass(percent) => {
        <RequestField field={:percent(index)} number={Tenths(percent)}/>
        <span class="hint">"%"</span>
      }
      :block(od) => {
        <RequestField field={:density(index)} number={od}/>
        <span class="hint">"OD"</span>
      }
    }
    <button
      class="ghost icon small"
      aria-label="Remove band {index + 1}"
      on.click={editor.remove_band(index)}
    >
      <Icon name={icons.x}/>
    </button>
  </div>
}
