import browser
import widgets/toasts

pub fn link_to(query: Href) -> Text { "{window.location.origin}{window.location.pathname}{query}" }

// If the browser refuses, the text is shown instead, under the name `what`.
pub fn copy_text(text: Text, what: Text, success: Text) {
  if await Clipboard.write(text) {
    toasts.show(success, kind: :success)
  } else {
    toasts.show("This browser wouldn't copy the {what}, which is {text}", duration: 0s)
  }
}
