import browser
import widgets/toasts

// Copies a link within this page, after `preface`. Each notice takes the last one's place, so that
// they don't pile up over the buttons.
pub action copy_link(query: Text, copied_notice: Text, preface: Text = "") {
  restart if running

  claim never uses Storage

  address = "{window.location.origin}{window.location.pathname}{query}"
  if await Clipboard.write("{preface}{address}") {
    _ = await toasts.show_with_button(copied_notice, "OK", kind: :success, duration: 5s)
  } else {
    words = "This browser wouldn't copy it. The link is {address}"
    _ = await toasts.show_with_button(words, "OK", kind: :error, duration: 0s)
  }
}
