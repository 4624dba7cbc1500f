// The page's short messages. One that's already showing isn't shown twice.
import browser
import widgets/toasts

pub fn show(text: Str, kind: toasts.Kind = :info, duration: Duration = 5s) {
  if not is_showing(text) { toasts.show(text, kind: kind, duration: duration) }
}

// A toast can be dismissed early, or kept by the pointer, so only the screen knows.
fn is_showing(text: Str) -> Bool {
  document.query_selector_all(".toast > *").any(part => part.text_content == text)
}
