// Says how the search came out, and what to try if it found nothing.
import ./bands { Band }
import ./editor
import ./misses
import ./results { Outcome }
import ./words

live headline =
  sentence(results.outcome, results.finalists.singles.size, results.finalists.pairs.size)

live is_missed = results.outcome is :nothing | :contradiction(_, _)

fn sentence(outcome: Outcome, single_count: Int, pair_count: Int) -> Text {
  singles = single_count.with_noun("single filter meets", "single filters meet")
  pairs = pair_count.with_noun("stacked pair meets", "stacked pairs meet")
  match outcome {
    :no_bands => "Mark a band to start the search"
    :singles => "{singles} every band"
    :pairs_only => "No single filter will do, but {pairs} every band"
    :contradiction(_, _) => "Two bands contradict each other"
    :nothing => "Nothing that fits the mount meets every band"
  }
}

pub view Headline() {
  <h2 id="summary" aria-live="polite" class.missed={@is_missed}>{@headline}</h2>
}

// In one column, this repeats the headline under the plot. A screen reader has heard it already.
// The longest sentence lies hidden in the same spot, so that nothing moves when this one changes.
pub view HeadlineEcho() {
  <div class="echo" aria-hidden="true">
    <p class.missed={@is_missed}>{@headline}</p>
    <p class="longest">{sentence(:pairs_only, 0, 8888)}</p>
  </div>
}

pub view Advice() {
  match results.outcome {
    :singles if not results.finalists.pairs.is_empty() => {
      <label>
        <input
          type="checkbox"
          role="switch"
          checked={results.wants_pairs}
          on.change={results.want_pairs(checked)}
        />
        "Also list {results.finalists.pairs.size.with_noun("pair", "pairs")} of filters that fail alone"
      </label>
    }
    :contradiction(passed, blocked) => {
      <p class="advice">
        "{meeting_place(passed, blocked)} no filter can both pass "
        "{words.asked(passed.demand)} and block to {words.asked(blocked.demand)}. Move them apart."
      </p>
    }
    :nothing => <OtherMounts/>
    else => {}
  }
}

// Bands that don't quite overlap are still both tested at a whole nanometer beside their gap.
fn meeting_place(passed: Band, blocked: Band) -> Text {
  both = "{words.range(passed)} and {words.range(blocked)}"
  if passed.from <= blocked.to and blocked.from <= passed.to { return "Where {both} overlap," }
  "{both} are both tested at {max(passed.first_tested(), blocked.first_tested())} nm, where"
}

view OtherMounts() {
  live mounts = misses.mounts_that_would_do(results.stock.at(editor.asked.tilt), editor.asked.bands)

  <p class="advice">
    if results.rows.is_empty() {
      "Nothing comes close. "
    } else {
      "These come closest, but each of them fails. "
    }
    if @mounts.is_empty() {
      "Try asking for less, or another tilt."
    } else {
      "Another mount would do:"
    }
    for mount in @mounts key mount.diameter {
      <button class="small" on.click={editor.set_mount(mount)}>
        "{mount.diameter.label} mm wide, {mount.depth} mm deep"
      </button>
    }
  </p>
}
