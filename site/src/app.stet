// A catalog of optical filters, which is searched by marking wavelengths to keep and to reject.
import site
import ./editor
import ./examples { Example }
import ./plot { Plot }
import ./results_panel { ResultsPanel }

const config = site.Config { base: "./" }

view Page() {
  <div class="page dark">
    <header>
      <h1><span class="this">"Pass This,"</span>" "<span class="that">"Block That"</span></h1>
      <p class="muted">
        "Mark the light to keep and the light to reject, and find a filter for it."
      </p>
    </header>
    <Examples/>
    <main>
      <div class="stage"><Plot/><ResultsPanel/></div>
    </main>
    <footer class="hint">"Every filter here is made up, and so is its price."</footer>
  </div>
}

view Examples() {
  <nav class="examples" aria-label="Examples">
    <span class="hint">"Try"</span>
    for example in Example.all {
      <button
        class="small"
        aria-pressed={editor.asked == example.request()}
        on.click={editor.open(example.request())}
      >
        {example.label}
      </button>
    }
  </nav>
}
