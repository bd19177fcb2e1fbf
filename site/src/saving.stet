// My filters, as this tab has them and as the browser has saved them for all of its tabs.
import storage
import ./drawer { Drawer, Loss }
import ./history

// A slot whose save has failed no longer hears other tabs, so the one that reads never saves.
live reader = storage.slot("my-filters", Drawer(), on.outside_change: take_in_other_tabs())
live writer = storage.slot("my-filters", Drawer(), shows_notice: false)

// `mine` is what this tab last knew to be saved, with any changes that it couldn't save.
var last_saved = @reader.value
pub var mine = @reader.value
pub var losses: List<Loss> = []

pub live has_failed = @mine != @last_saved
pub live is_unreadable = @reader.is_unreadable

// This comes before any step that may save, since a tab that was frozen hasn't heard of the others.
pub fn take_in_other_tabs() {
  @reader.read_again()
  if @reader.value == @last_saved { return }
  merged = @reader.value.merging(@last_saved, @mine)
  @last_saved = @reader.value
  @mine = merged.drawer
  @losses += merged.losses

  // A step from before this would erase the other tab's work.
  history.forget_steps()
}

// Returns what to save, if the person wants these filters in place of those that this tab shows.
pub fn merge_with_other_tabs(wanted: Drawer) -> Drawer {
  shown = @mine
  @losses = []
  take_in_other_tabs()
  merged = @mine.merging(shown, wanted)
  @losses += merged.losses
  merged.drawer
}

pub fn save(mine: Drawer) {
  if mine == @mine { return }
  @mine = mine
  @writer.set(mine)
  if not @writer.has_failed { @last_saved = mine }
}
