// The link to the reader's setup: opening the page from one, and copying one.
import browser
import router
import widgets/toasts
import ./lab
import ./setup

// Loads the setup that's in the page's address, if there is one.
pub fn load_setup() {
  code = router.query("setup") else return
  if setup.parse(code) is some(shared) {
    lab.load(shared)
  } else {
    toasts.show("That link’s curve couldn’t be read, so here’s the usual one.", kind: :warning)
  }
}

pub action copy_to_clipboard() {
  skip if running

  link =
    "{window.location.origin}{window.location.pathname}?setup={lab.current_setup.code()}#reshape"
  if await Clipboard.write(link) {
    toasts.show("Link copied", kind: :success)
  } else {
    toasts.show("This browser wouldn’t copy the link: {link}", kind: :error, duration: 0s)
  }
}
