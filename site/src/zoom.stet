// Which wavelengths the plot shows.
import icons { Icon }
import widgets/range_slider { Range, Slider }
import ./editor
import ./scales { Span }
import ./spectrum
import ./typing

var thumbs = Range { low: spectrum.shortest, high: spectrum.longest }

pub live span = Span.covering(@thumbs.low, @thumbs.high)

pub fn show(wanted: Span) { @thumbs = Range { low: wanted.from, high: wanted.to } }

pub view Zoom() {
  is_zoomed = @span != scales.whole_spectrum
  next = if is_zoomed { scales.whole_spectrum } else { Span.around(editor.asked.bands) }

  <div class="zoom">
    <Icon name={icons.zoom_in}/>
    // Zooming changes no request, so it isn't a gesture. But a finger takes no focus from a field,
    // so as for any slide, what's typed before it or during it has to be finished here.
    <Slider
      aria-label="Zoom"
      low_label="Shortest wavelength in view"
      high_label="Longest wavelength in view"
      min={spectrum.shortest}
      max={spectrum.longest}
      value={edit @thumbs}
      on.pointerdown={typing.finish()}
      on.pointerup={typing.finish()}
      on.pointercancel={typing.finish()}
    />
    <button class="small" disabled={next == @span} on.click={show(next)}>
      if is_zoomed { "Zoom out" } else { "Zoom to bands" }
    </button>
  </div>
}
