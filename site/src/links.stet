// For the links that a host passes on to someone else.
import browser
import widgets/toasts

// The start of this site's address, which only the browser knows.
pub var origin = ""

task find_origin { @origin = window.location.origin }

pub fn copy_text(text: Str) {
  if await Clipboard.write(text) {
    toasts.show("Copied", kind: :success)
  } else {
    toasts.show("Your browser wouldn't copy that. Select it and copy it by hand.", kind: :warning)
  }
}
