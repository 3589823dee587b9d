// Short notices that go away by themselves. Each is shown only once at a time.
import browser
import widgets/toasts

pub action show(text: Text, kind: toasts.Kind = :info, duration: Duration = 5s) {
  queue if running

  if is_showing(text) { return }
  toasts.show(text, kind: kind, duration: duration)

  // The next call has to be able to see this one.
  await next_draw()
}

// A toast can be dismissed, pushed out or held under the pointer, so only the page knows if it has
// gone.
fn is_showing(text: Str) -> Bool {
  document.query_selector_all(".toast > span").any(words => words.text_content == text)
}
