// Tells the cartoonist something, in a toast.
import widgets/toasts

// A message that's repeated takes the place of the one that's showing, so its time starts again and
// a screen reader says it again.
pub action show(text: Text, kind: toasts.Kind = :info, duration: Duration = 5s) {
  queue if running

  // Stet's toasts have no call that lists them or takes one away. So this looks for the same words
  // in their markup, and presses that toast's Dismiss button. Each has one span and one button.
  showing = Window.find(".toast > span", "")
  if showing.find_where(((words, _)) => words == text.trim()) is some(index) {
    Window.click_match(".toast > button", index)
    await next_draw()
  }

  toasts.show(text, kind: kind, duration: duration)
}

// `left_out` has, for each panel, the words of the saved lines that didn't open.
pub fn quote_left_out(left_out: [List<Text>]) {
  var quotes = List<Text>()
  for at, lines in left_out {
    for words in lines { quotes.push("Panel {at + 1}: “{words}”") }
  }

  if quotes.is_empty() { return }
  count = quotes.size.with_noun("line", "lines")
  show("Your saved strip opened without {count}:\n{quotes.join("\n")}", kind: :error, duration: 0s)
}
