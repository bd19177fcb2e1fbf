// The form that makes a filter of a file.
import ./drawer { Drawer }
import ./editor
import ./entries { Entry }
import ./filters { Diameter }
import ./new_filters { Checked, Measurement, NewFilter }
import ./number_input { NumberInput }
import ./numbers { Quantity }
import ./optics { Make }
import ./plot { Preview }
import ./saving
import ./scan_files { Unit }
import ./scans { Scan }

// There's no text if the browser couldn't read the file.
pub data ChosenFile { name: Text, text: Text? }

// What's been typed stays when another file is chosen.
pub view FilterForm(file: ChosenFile, on.close) {
  var draft = NewFilter {}
  var has_tried = false

  // These are values of their own, so that typing a name doesn't read the file again.
  live unit = @draft.unit
  live trust = @draft.trust
  live measured: Checked<Measurement> = match file.text {
    some(text) => new_filters.measurement(text, @unit, @trust)
    none => :refused("That file couldn't be read. Try choosing it again.")
  }

  live added: Checked<Drawer> = match @measured {
    :accepted(measurement) => @draft.added_to(saving.mine, measurement)
    :refused(reason) => :refused(reason)
  }

  // A file's flaw shows as soon as it's known, and the rest only once Add has been pressed.
  live problem: Text? = match @added {
    :refused(reason) if @has_tried or (@unit is not none and @measured is :refused(_)) => reason
    else => none
  }

  fn add() {
    @has_tried = true
    :accepted(fuller) = @added else return
    editor.set_mine(fuller)
    on.close()
  }

  <form aria-label="New filter" novalidate on.submit={add()}>
    <p class="file">{file.name}</p>
    <Inputs draft={edit @draft}/>
    if @measured is :accepted(measurement) {
      <Points scan={measurement.scan}/>
    } else if @problem is none {
      <p class="hint">"The curve will show here once you choose the file's unit."</p>
    }
    <p class="missed" id="form-problem" role="alert">{@problem else ""}</p>
    <footer>
      <button type="button" class="ghost small" on.click={on.close()}>"Cancel"</button>
      <button class="primary small">"Add filter"</button>
    </footer>
  </form>
}

view Points(scan: Frozen<Scan>) {
  points = scan.wavelengths

  <Preview curve={scan.curve(1.0)}/>
  <p class="hint" id="points">
    "{points.size.with_commas()} points, from {points[0].to_fixed(1)} to "
    "{points[points.size - 1].to_fixed(1)} nm, at a tilt of 0°."
  </p>
}

view Inputs(edit draft: NewFilter) {
  <div class="inputs">
    <label class="whole">
      "Name" <input autofocus autocomplete="off" value={edit @draft.name}/>
    </label>
    <label>
      "Filter diameter"
      <select value={edit @draft.diameter}>
        for diameter in Diameter.all {
          <option value={diameter.name}>"{diameter.label} mm"</option>
        }
      </select>
    </label>
    <label>
      "Thickness in mm"
      <Number quantity={:depth} entry={edit @draft.thickness}/>
    </label>
    <label>
      "Make"
      <select value={edit @draft.make}>
        for make in Make.all { <option value={make.name}>{make.label}</option> }
      </select>
    </label>
    <label>
      "Price in dollars" <Number quantity={:price} entry={edit @draft.price}/>
    </label>
    <label>
      "File's unit"
      <select value={edit @draft.unit}>
        <option value="">"Choose…"</option>
        for unit in Unit.all { <option value={unit.name}>{unit.label}</option> }
      </select>
    </label>
    <label>
      "Trust up to OD"
      <Number quantity={:trust} entry={edit @draft.trust}/>
    </label>
  </div>
}

view Number(quantity: Quantity, edit entry: Entry) {
  <NumberInput
    quantity={quantity}
    entry={@entry}
    on.type={@entry = value}
    on.step={@entry = Entry.of(value, quantity)}
  />
}
