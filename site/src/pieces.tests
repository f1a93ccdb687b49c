import ./words { words_in }

fn texts_in(text: Str) -> List<Text> { pieces_of(words_in(text)).map(piece => piece.text) }

expect texts_in("so-so well...no—é…e\u{301}--x")
  == ["so-", "so", "well...", "no—", "é…", "e\u{301}--", "x"]

expect texts_in("-a b- 3-4 c - d ...e f... g.h")
  == ["-a", "b-", "3-4", "c", "-", "d", "...e", "f...", "g.h"]

test "the pieces of a row join up into the words that they were cut from" (parts: List<Text>) {
  words = words_in(parts.join("a-b"))
  expect joined(pieces_of(words)) == words and joined(broken_up(pieces_of(words), 0)) == words
}

// If these didn't add up, rows would be chosen that then don't fit.
test "the measures of a word's pieces add up to its width" (parts: List<Text>) {
  least_width = each(0, 1000)
  for word in words_in(parts.join("a-b")) {
    var total = Measure {}
    for piece in broken_up(pieces_of([word]), least_width) { total = total.plus(piece.measure) }
    expect total.width() == word.width
  }
}
