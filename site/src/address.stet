// Keeps the request in the page's address, so that a reload or a shared link brings it back.
import browser
import router
import widgets/toasts
import ./examples { Example }
import ./history
import ./links
import ./request { Request }
import ./saving

// A bare address stands for the first example, and a damaged one for an empty request.
pub fn linked_request() -> Request {
  text = router.query("find") else return Example.diamond.request()
  links.read(text) else Request {}
}

task report_damaged_link {
  if router.query("find") is some(text) and links.read(text) is none {
    toasts.show(
      "That link is damaged, so its bands couldn't be loaded.",
      kind: :error,
      duration: 0s,
    )
  }
}

task follow_request {
  restart on history.settled

  update_address()
}

action update_address() {
  skip if running

  while history.settled != linked_request() {
    write_address()

    // Some browsers limit how often the address may change, which a held key would exceed.
    await sleep(300ms)
  }
}

fn write_address() { router.replace("?find={links.write(history.settled)}") }

pub action copy_link() {
  skip if running

  write_address()
  caveat = if saving.mine.filters.is_empty() { "" } else { " Your own filters aren't in it." }
  if await Clipboard.write(browser.window.location.href) {
    toasts.show("Copied a link to this search.{caveat}", kind: :success)
  } else {
    toasts.show(
      "This browser wouldn't copy it. The link is in the address bar.{caveat}",
      kind: :error,
    )
  }
}
