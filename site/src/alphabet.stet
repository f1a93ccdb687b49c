// The page's own comic lettering, as pen strokes. No font is involved, so a word is exactly as wide
// as it was measured to be, on every device and in every saved panel.
//
// Each glyph is an SVG path. Capitals run from y = 0 down to the baseline at y = 10.

pub data Glyph { width: Int, strokes: Text }

const glyphs = Map.of(drawings, ((letter, width, strokes)) => (letter, Glyph { width, strokes }))

const drawings: List<(Char, Int, Text)> = [
  ('A', 7, "M0 10 L3.6 0 L7 10 M1.2 6.9 L5.9 6.4"),
  ('B', 6, "M.3 .3 L.2 10 M0 .5 C7 -1.2 6.8 4.2 1.6 4.7 C8.2 4 7.2 10.4 .2 10"),
  ('C', 7, "M6.5 1.2 C4 -1.6 0 1.4 0 5.6 C0 10.6 4.6 10.9 7 8.3"),
  ('D', 7, "M.4 .3 L.3 10 M0 .4 C9.6 -1.2 8.8 9.6 .3 10"),
  ('E', 6, "M6 0 L.3 .4 L.2 10 L6 9.6 M.3 5.1 L5 4.7"),
  ('F', 6, "M6 0 L.3 .4 L.2 10 M.3 5.3 L5 4.9"),
  ('G', 7, "M6.3 1 C3.8 -1.5 0 1.5 0 5.7 C0 11.6 7 11.2 7 5.4 L3.7 5.8"),
  ('H', 6, "M.1 .1 L0 10 M6 0 L5.9 10 M0 5.3 L6 4.8"),
  ('I', 1, "M.6 0 L.4 10"),
  ('J', 6, "M2.2 .3 L6 0 M4.6 .2 C5.2 7 4.8 10 2.4 10 Q.4 10 0 7.6"),
  ('K', 6, "M.2 0 L.1 10 M5.7 0 L.3 5.8 M2 4.2 L6 10"),
  ('L', 5, "M.3 0 L.1 10 L5.3 9.6"),
  ('M', 9, "M0 10 L1 0 L4.5 7.4 L8 0 L9 10"),
  ('N', 7, "M.1 10 L.3 0 L6.7 10 L6.9 0"),
  ('O', 8, "M4.3 0 C-1 0 -1.6 10 3.7 10 C9 10 9.6 0 4.3 0"),
  ('P', 6, "M.3 .3 L.2 10 M0 .5 C8.2 -1.4 7.8 6.4 .3 6.2"),
  ('Q', 8, "M4.3 0 C-1 0 -1.6 10 3.7 10 C9 10 9.6 0 4.3 0 M4.4 6.8 L8 10.7"),
  ('R', 6, "M.3 .3 L.2 10 M0 .5 C7.8 -1.3 7.4 5.6 1.2 5.6 L6.1 10"),
  ('S', 6, "M5.6 .9 C2 -1.6 -2.2 2.8 2.8 4.7 C9 7 4.6 12 0 8.9"),
  ('T', 7, "M0 .4 L7 0 M3.6 .3 L3.4 10"),
  ('U', 7, "M.2 0 C-.4 7 .6 10 3.4 10 C6.4 10 7.2 7 6.8 0"),
  ('V', 7, "M0 0 L3.4 10 L7 0"),
  ('W', 10, "M0 0 L2.3 10 L5 2.6 L7.6 10 L10 0"),
  ('X', 6, "M.1 0 L6 10 M6 0 L0 10"),
  ('Y', 7, "M0 0 L3.4 5.3 L7 0 M3.4 5.3 L3.3 10"),
  ('Z', 6, "M.2 .4 L6 0 L0 10 L6 9.6"),
  ('0', 6, "M3.2 0 C-.8 0 -1.2 10 2.8 10 C6.8 10 7.2 0 3.2 0"),
  ('1', 3, "M0 2 L2.6 0 L2.5 10"),
  ('2', 6, "M.3 2 C2 -2 10 .4 0 10 L6 9.7"),
  ('3', 6, "M.4 1 C5.4 -2 7.6 3.8 2.2 4.7 C9 4.6 5.6 12.6 0 9"),
  ('4', 7, "M5 10 L5.1 0 L0 7 L7 6.7"),
  ('5', 6, "M5.6 0 L1 .3 L.5 4.6 C8.4 2 7.2 12.8 0 9.2"),
  ('6', 6, "M4.8 0 C-1.4 2 -1 10 3 10 C7.6 10 6.8 1.6 .3 6"),
  ('7', 6, "M0 .3 L6 0 L2.2 10"),
  ('8', 6, "M3 4.7 C-1 3 .4 0 3 0 C6 0 7 3 3 4.7 C-1.4 6.6 -.4 10 3 10 C6.4 10 7.4 6.6 3 4.7"),
  ('9', 6, "M1.2 10 C7.4 8 7 0 3 0 C-1.6 0 -.8 8.4 5.7 4"),
  ('.', 1, "M.4 9.6 L.6 9.8"),
  (',', 1, "M.9 9.2 L0 11.4"),
  ('…', 7, "M.4 9.6 L.6 9.8 M3.4 9.6 L3.6 9.8 M6.4 9.6 L6.6 9.8"),
  (':', 1, "M.4 3.6 L.6 3.8 M.4 9.6 L.6 9.8"),
  (';', 1, "M.6 3.6 L.8 3.8 M.9 9.2 L0 11.4"),
  ('!', 2, "M1.3 -.3 L.9 6.4 M.7 9.6 L.9 9.8"),
  ('?', 6, "M.2 1.8 C1.4 -1.8 10 .2 2.9 5 L2.8 6.5 M2.7 9.6 L2.9 9.8"),
  ('¡', 2, "M.7 10.3 L1.1 3.6 M1.1 .2 L1.3 .4"),
  ('¿', 6, "M5.8 8.2 C4.6 11.8 -4 9.8 3.1 5 L3.2 3.5 M3.1 .2 L3.3 .4"),
  ('\'', 1, "M.8 -.2 L.3 2.6"),
  ('‘', 1, "M.2 -.2 L.7 2.6"),
  ('’', 1, "M.8 -.2 L.3 2.6"),
  ('"', 4, "M.8 -.2 L.3 2.6 M3.6 -.2 L3.1 2.6"),
  ('“', 4, "M.3 -.2 L.8 2.6 M3.1 -.2 L3.6 2.6"),
  ('”', 4, "M.8 -.2 L.3 2.6 M3.6 -.2 L3.1 2.6"),
  ('«', 6, "M2.6 2.8 L0 5.5 L2.5 8 M6 2.7 L3.4 5.4 L5.9 7.9"),
  ('»', 6, "M.1 2.8 L2.6 5.5 L0 8 M3.5 2.7 L6 5.4 L3.4 7.9"),
  ('-', 3, "M0 5.7 L3 5.4"),
  ('–', 6, "M0 5.7 L6 5.3"),
  ('—', 9, "M0 5.7 L9 5.2"),
  ('(', 3, "M2.8 -.6 Q-2 5 2.8 10.8"),
  (')', 3, "M.2 -.6 Q5 5 .2 10.8"),
  ('/', 4, "M4 -.3 L0 10.4"),
  ('*', 5, "M2.5 0 L2.5 5.4 M0 1.4 L5 4 M5 1.3 L0 4.1"),
  ('+', 6, "M0 5.4 L6 5.1 M3 2.3 L3 8.3"),
  ('=', 6, "M0 3.8 L6 3.5 M0 7.2 L6 6.9"),
  ('#', 8, "M3 .4 L1.8 9.8 M6.4 .2 L5.2 9.6 M.4 3.4 L8 3.1 M0 7 L7.6 6.7"),
  ('$', 6, "M5.6 1.7 C2 -.4 -2.2 3.2 2.8 4.8 C9 6.8 4.6 11 0 8.3 M3.1 -1 L2.8 11"),
  ('£', 7, "M6.4 1.3 C4.6 -1 1.6 0 2 3.8 C2.4 7 2 8.8 .3 10 L7 9.6 M0 5.3 L4.8 5"),
  ('€', 7, "M7 1.1 C4.6 -1.4 1.2 1 1.2 5.2 C1.2 10.4 5 10.9 7 8.8 M0 4 L5 3.7 M0 6.5 L4.6 6.2"),
  ('%', 8, "M7 0 L1 10 M1.4 .6 a1.4 1.6 0 1 0 .1 0 M6.5 6.3 a1.4 1.6 0 1 0 .1 0"),
  ('&', 8, "M7.6 10 C-3 1 2.6 -1 4.4 .4 C8 4 -1.6 4.6 .3 8.6 C1.6 11 6 10.4 7.4 5.2"),
]

pub fn glyph_for(letter: Char) -> Glyph? { glyphs.get(letter) }

// An accent is drawn about x = 0, and goes on the middle of the letter before it.
pub table accent_for(mark: Char) -> Str? {
  '\u{300}' => "M-1 -2.9 L.8 -2.1"
  '\u{301}' => "M-.8 -2.1 L1 -2.9"
  '\u{302}' => "M-1.5 -2 L0 -2.9 L1.5 -2"
  '\u{303}' => "M-1.8 -2.2 C-.6 -3.8 .6 -1.2 1.8 -2.8"
  '\u{308}' => "M-1.4 -2.5 L-1.3 -2.4 M1.3 -2.5 L1.4 -2.4"
  '\u{30c}' => "M-1.5 -2.9 L0 -2 L1.5 -2.9"
  '\u{327}' => "M.3 10 Q1.4 11.4 -.8 11.6"
  else      => none
}
