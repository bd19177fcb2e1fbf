// A catalog of optical filters, which is searched by marking wavelengths to keep and to reject.
import icons { Icon }
import site
import widgets/shortcuts { Command }
import widgets/toasts { ToastList }
import widgets/tooltips { Tooltips }
import ./activity
import ./address
import ./bands_panel { BandsPanel }
import ./datasheet { Datasheet }
import ./drawer_panel { DrawerPanel }
import ./editor
import ./examples { Example }
import ./gestures
import ./history
import ./mount_panel { MountPanel }
import ./plot { Plot }
import ./request_field { RefusalNotice }
import ./results
import ./results_panel { ResultsPanel }
import ./scales
import ./summary { HeadlineEcho }
import ./zoom

const config = site.Config { base: "./" }

type Shortcut = undo | redo | cancel

const commands = [
  Command { id: Shortcut.undo, label: "Undo", keys: "mod+z" },
  Command { id: Shortcut.redo, label: "Redo", keys: "mod+shift+z" },
  Command { id: Shortcut.cancel, label: "Cancel a drag", keys: "escape" },
]

fn run(shortcut: Shortcut) {
  match shortcut {
    :undo => editor.undo()
    :redo => editor.redo()
    :cancel => gestures.call_off()
  }
}

view Page() {
  var listener = shortcuts.Listener()

  <div
    class="page dark"
    class.previewing={activity.preview is not none}
    on.keydown={if @listener.press(event, commands) is some(shortcut) { run(shortcut) }}
  >
    <header>
      <h1><span class="this">"Pass This,"</span>" "<span class="that">"Block That"</span></h1>
      <p class="muted">
        "Mark the light to keep and the light to reject, and find a filter for it."
      </p>
      <Tools/>
    </header>
    <div class="intro"><Examples/><Story/></div>
    <main>
      <div class="controls">
        <BandsPanel/>
        <MountPanel/>
        if results.chosen is some(trace) { <Datasheet trace={trace}/> }
        <DrawerPanel/>
      </div>
      <div class="stage"><Plot/><HeadlineEcho/><ResultsPanel/></div>
    </main>
    <footer class="hint">
      "Every filter in the catalog is made up, and so is its price. Curves are tested at each whole "
      "nanometer, and the table gives the worst values in your bands, never averages. A band whose "
      "edge has tenths is tested out to the next whole nanometer."
    </footer>
    <RefusalNotice/>
    <Tooltips/>
    <ToastList/>
  </div>
}

view Tools() {
  <div class="tools">
    <button
      class="ghost icon"
      aria-label="Undo"
      data-tip="Undo"
      disabled={not history.can_undo}
      on.click={editor.undo()}
    >
      <Icon name={icons.undo_2}/>
    </button>
    <button
      class="ghost icon"
      aria-label="Redo"
      data-tip="Redo"
      disabled={not history.can_redo}
      on.click={editor.redo()}
    >
      <Icon name={icons.redo_2}/>
    </button>
    <button
      class="ghost icon"
      aria-label="Copy link"
      data-tip="Copy a link to this search"
      on.click={address.copy_link()}
    >
      <Icon name={icons.link}/>
    </button>
  </div>
}

fn open(example: Example) {
  editor.set_request(example.request())
  results.show(:finalists)
  zoom.show(scales.whole_spectrum)
}

view Examples() {
  <nav class="examples" aria-label="Examples">
    <span class="hint">"Try"</span>
    for example in Example.all {
      <button
        class="small"
        aria-pressed={editor.asked == example.request()}
        on.click={open(example)}
      >
        {example.label}
      </button>
    }
  </nav>
}

// All the stories are laid out in one spot, so that nothing moves under the pointer when an edit
// hides the one that's showing.
view Story() {
  <div class="stories">
    for example in Example.all {
      <p class.told={example.request().bands == history.settled.bands}>{example.story}</p>
    }
  </div>
}
