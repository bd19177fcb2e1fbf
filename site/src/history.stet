// The request as the last step left it, and the steps that Undo and Redo go through. A step changes
// either the request or my filters.
import extra/undo { History }
import ./address
import ./drawer { Drawer }
import ./request { Request }
import ./saving

// All that Undo can bring back.
data Bench { request: Request, mine: Drawer }

pub var settled = address.linked_request()
var steps = History<Bench>.new()

pub live can_undo = @steps.can_undo()
pub live can_redo = @steps.can_redo()

pub fn set_request(request: Request) { step_to(Bench { request, mine: saving.mine }) }

pub fn set_mine(wanted: Drawer) {
  step_to(Bench { request: @settled, mine: saving.merge_with_other_tabs(wanted) })
}

pub fn step_back() {
  saving.take_in_other_tabs()
  var bench = current()
  @steps.undo(edit bench)
  restore(bench)
}

pub fn step_forward() {
  saving.take_in_other_tabs()
  var bench = current()
  @steps.redo(edit bench)
  restore(bench)
}

pub fn forget_steps() { @steps.clear() }

// If nothing changes, there's no step.
fn step_to(next: Bench) {
  var bench = current()
  @steps.change(edit bench, it => it = next)
  restore(bench)
}

fn current() -> Bench { Bench { request: @settled, mine: saving.mine } }

fn restore(bench: Bench) {
  @settled = bench.request
  saving.save(bench.mine)
}
