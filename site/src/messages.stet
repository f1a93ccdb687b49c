// Tells the cartoonist something, in a toast.
import widgets/toasts

// A message that's repeated takes the place of the one that's showing, so its time starts again and
// a screen reader says it again.
pub action show(text: Text, kind: toasts.Kind = :info, duration: Duration = 5s) {
  queue if running

  showing = Window.find(".toast > span", "")
  if showing.find_where(((words, _)) => words == text.trim()) is some(index) {
    Window.click_match(".toast > button", index)
    await next_draw()
  }

  toasts.show(text, kind: kind, duration: duration)
}
