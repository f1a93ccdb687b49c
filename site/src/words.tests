fn texts_in(text: Str) -> List<Text> { words_in(text).map(word => word.text) }

expect texts_in("  Good fences,\n\tgood\u{a0}riddance! ")
  == ["Good", "fences,", "good", "riddance!"]

expect texts_in(" \n ").is_empty()
expect texts_in("bell\u{7}ringer") == ["bell", "ringer"]
expect texts_in("猫に小判。 ok") == ["猫", "に", "小", "判。", "ok"]

fn stretches_in(text: Str) -> Text {
  words_in(text).map(word => "{if word.start == :stretch { "/" } else { "" }}{word.text}").join(" ")
}

expect stretches_in("\nWell... \n\n no.\n") == "Well... /no."
expect stretches_in("a b\r\nc\td\u{a0}e") == "a b /c d e"
expect stretches_in("猫に\n小判") == "猫 に /小 判"

test "each of Unicode's breaks starts a stretch" {
  expect stretches_in("a{each("\n", "\r", "\u{b}", "\u{c}", "\u{85}", "\u{2028}", "\u{2029}")}b")
    == "a /b"
}

test "splitting loses nothing but spaces and control characters, and keeps the order" (text: Text) {
  var kept = ""
  for c in text.chars {
    if not is_separator(c) { kept.push_char(c) }
  }

  expect texts_in(text).join("") == kept
  expect words_in(text).all(word => not word.text.is_empty() and word.width > 0)
}

// The proof takes `is_separator` on trust, and a slip there would drop what was typed.
test "no character that can be seen is a separator, and every space and break is" {
  for code in 0..0x11_0000 {
    c = Char.of(code) else continue
    if unicode.is_word_char(c) or unicode.is_punctuation_or_symbol(c) { expect not is_separator(c) }
  }

  expect " \t\n\r\u{85}\u{a0}\u{2003}\u{2028}\u{2029}\u{3000}".chars.all(is_separator)
}

test "a joined emoji, and a letter with its accent, stay in one word" {
  expect texts_in("👩\u{200d}🌾 cafe\u{301}") == ["👩\u{200d}🌾", "cafe\u{301}"]
}

test "a word is as wide as its letters, the gaps between them and a margin on each side" {
  expect words_in("Hat") == [Word { text: "Hat", width: 2 + 6 + 3 + 7 + 3 + 7 + 2 }]
  expect hand_lettered("Hat").map(((letters, _)) => letters.map(letter => letter.x))
    == [2.0, 11.0, 21.0]
}

test "an accent sits over the middle of its letter, and takes no room" {
  (letters, width) = hand_lettered("é") else panic("é has no strokes")
  expect letters.map(letter => letter.x) == [2.0, 5.0] and width == 10
}

test "a word with a character that the alphabet lacks isn't lettered in part" {
  expect hand_lettered("naïve?!") is not none
  expect hand_lettered("no😠") is none and hand_lettered("нет") is none
}

test "a letter with two accents is left to the device's type, which can stack them" {
  expect hand_lettered("câm") is not none and hand_lettered(each("cấm", "cầm", "cẫm")) is none
}

fn is_overprinted(word: Str) -> Bool {
  (letters, _) = hand_lettered(word) else return false
  letters.any(letter => letters.count(other => other.x == letter.x) > 1)
}

test "no character's strokes are put in one place twice, with or without an accent after it" {
  for code in 0..0x3000 {
    c = Char.of(code) else continue
    expect not is_overprinted("{c}") and not is_overprinted("{c}\u{301}")
  }
}
