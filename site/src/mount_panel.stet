// The mount's size and tilt.
import ./editor
import ./filters { Diameter }
import ./gestures
import ./optics { Make, Tilt }
import ./request_field { RequestField }

pub view MountPanel() {
  (mount, tilt) = (editor.asked.mount, editor.asked.tilt)

  <section class="panel" aria-label="Mount">
    <h2>"Mount"</h2>
    <div class="size">
      <label>
        "Diameter"
        <select value={mount.diameter} on.change={editor.set_diameter(value)}>
          for diameter in Diameter.all {
            <option value={diameter.name}>"{diameter.label} mm"</option>
          }
        </select>
      </label>
      <label>
        "Depth in mm"
        <RequestField field={:depth} number={mount.depth}/>
      </label>
    </div>
    <div class="tilt">
      <label>
        <span>"Tilt " <strong>"{tilt}°"</strong></span>
        <TiltSlider tilt={tilt}/>
      </label>
      <Sketch tilt={tilt}/>
    </div>
    <p class="hint" id="shift">
      if tilt == 0 {
        "A tilt shifts coated filters toward the blue."
      } else {
        "Shift to the blue: hard coatings {shift(:hard, tilt)}, soft {shift(:soft, tilt)}, glass none."
      }
    </p>
  </section>
}

view TiltSlider(tilt: Tilt) {
  live pointer = gestures.one_pointer()

  // A mouse's menu swallows the end of the press. A resting finger sends this too, with no menu.
  fn yield_to_menu(event: PointerEvent) {
    if not event.touch { @pointer.abandon() }
  }

  // With an `on.change`, the thumb would go on following a slide that's been called off.
  <input
    type="range"
    aria-label="Tilt"
    min="0"
    max={optics.max_tilt}
    value={tilt}
    on.pointerdown={_ = @pointer.press(event, :slide)}
    on.input={if @pointer.is_down { gestures.slide_to(value) } else { editor.set_tilt(value) }}
    on.pointerup={@pointer.lift(event)}
    on.pointercancel={@pointer.interrupt(event)}
    on.contextmenu={yield_to_menu(event)}
  />
}

fn shift(make: Make, tilt: Tilt) -> Text {
  "{(100.0 - make.shift_factor(tilt) * 100.0).to_fixed(1)}%"
}

// A beam that goes through the tilted filter, seen from the side.
view Sketch(tilt: Tilt) {
  <svg viewBox="-40 -22 80 44" aria-hidden="true">
    <path class="beam" d="M-38 0H36m-6-4 6 4-6 4"/>
    <rect class="glass" x="-3" y="-19" width="6" height="38" rx="1" transform="rotate({tilt})"/>
  </svg>
}
