# Reviews

## 2027-01-09, at 96bc925

⏎ stands for a break, and / parts the rows. A and B are the sample's first two lines.

### What was tried

All of it was on the built page, in Chromium.

- About 4,000 random steps of drawing, typing, breaking, dragging, splitting, sending and "Fix it".
  The letters stayed inside their outlines, no row spanned a break, and the script agreed with what
  was saved. Every run of 45 steps was undone, redone and reloaded with nothing lost.
- Breaks in lines of up to 150 rows or 300 characters, a break that's refused in mid-line, and the ↵
  button on an emulated phone, also while a keyboard is composing a word.
- Markup, control characters, invisible characters, emoji, Hebrew and Arabic. An SVG with markup and
  control characters in its words was well formed.
- A file opened twice, cut short, doubled, nested in another, damaged or in another encoding, and
  getting the old strip back by Undo. Two tabs, a tab that missed a save, and full storage.

Not tried: a real phone or pen, any other browser, and a tab from before there were strips.

### Bugs

**1. After a break, a row's words are lettered out of order if an earlier row reads the other way.**

| Make A | The row should read, from the left | It's lettered |
|-|-|-|
| `שלום⏎3 strikes and out` | 3 STRIKES AND OUT | STRIKES AND OUT 3 |
| `שלום⏎— Good day` | — GOOD DAY | GOOD DAY — |
| `שלום⏎I said לא to him` | I SAID לא TO HIM | TO HIM לא I SAID |

Each starts with the Hebrew word, and an Arabic one does the same. So does the reverse: after
"Well⏎", a Hebrew row that starts with a number has the number at its left, where it's read last.
SPEC.md says that every word appears in order, and the script's own field shows these rows in the
right order. The page gives no warning.

**2. A row that has only an invisible character is lettered as an empty row.** Paste "Well...⏎", a
zero-width space (U+200B) and "⏎no." over A. Text that's copied from a web page can have such blank
lines. It should be WELL... / NO., since TICKET.md and README.md say that there are no empty rows,
and the script shows only a blank line. It's lettered in three rows, with the middle one blank.
U+200E does the same, and so does U+FEFF before a first break. With U+200B after a last break, the
blank row is at the bottom.

### For the owner to decide

- **A dash can change sides with a Hebrew word, even with no break.** Make B `He said שלום — and left`.
  The script shows the dash after the Hebrew word, and the balloon has it before. It's like bug 1,
  but TICKET.md asks that lines with no break be lettered as they are today.
- **Another tab's change can move the cursor to a different line.** Leave the cursor in line 3 of the
  sample, delete line 1 in a second tab, come back and type "x". It goes to the end of "Least said,
  soonest mended.", which is now the third line, and not to the line that she was in.
- **"New strip" and then a reload loses the old strip for good,** as README.md says. The page doesn't
  ask first, or say that the strip was never saved to a file.
- **A strip that was saved before breaks counted can open without a line,** as README.md says. With
  the sample's third line saved as 12 rows of "Neighbors,", that line is left out. With the second
  saved as 14, the fourth line is. The words are quoted, but the loop, speaker and temper are lost at
  her next change. Ten rows opened whole in all four places.
- **A tall column takes the whole sky.** In a card's speech balloon, 13 rows of "No." are 280 by 353,
  and 14 are 1060 by 370. With 15 or more the letters shrink, with the note, though the panel is 800
  tall. README.md gives this limit too.

## 2027-01-09, a second look, at b36df88

Places are in pixels of the 1200 by 800 panel.

### What was tried

All of it was on the built page, in Chromium, and on what the review above left out.

- Tapping balloons by finger on four sizes of emulated phone, one of them sideways, and on a tablet.
- Loops with a flick from eight starting points, thin, tiny and huge loops, strokes that leave the
  panel, and a pen that rests. Tempers were read alike with the processor slowed six times.
- 1,830 random panels with balloons near a face, for whether each tail can be seen.
- 461 presses of "Fix it" in 606 random panels of three or four balloons. Every mix-up was mended.
- Undo while a line is being reordered, keys while a balloon is carried, Ctrl+Z on a Russian
  keyboard, and composing Japanese, Korean and accents.
- Blocked storage, which gave a message. Six panels of 60 balloons opened in about two seconds, and a
  key in the longest lines took under a tenth of one.

Not tried: a real phone, pen or input method, and any other browser. There was no font here for
Chinese, Japanese or Thai, so their ink wasn't judged.

### Bugs

**1. On a phone or tablet, a tap on a balloon can delete or overwrite another line.** Open the
sample in a window of this size, don't scroll, and tap once by finger.

| Window | Tap | What happens |
|-|-|-|
| 390 by 664 | balloon 2, at (1070, 170) | Line 1 is deleted. |
| 390 by 664 | balloon 2, at (1040, 170) | Line 1 becomes "People in glass houses should buy curtains." |
| 390 by 664 | balloon 1, at (230, 130) | A fifth balloon is added, and what she types goes there. |
| 390 by 844 | balloon 4, at (680, 490) | Typing "x" makes line 2 "Empty vessels make thxe most noise!" |
| 768 by 1024 | balloon 3, at (390, 330) | A fifth balloon is added, and what she types goes there. |

The tap should put the cursor in that balloon's words and change nothing, as it does with a mouse in
the same windows, and by finger at 1440 by 900. Instead the page scrolls to the script, and the same
tap also presses whatever is then under the finger. There's no message, and the Undo button has
scrolled out of sight. The change is saved at once, so after a reload the line is gone for good. At
390 by 844, all 15 taps on balloons 2, 3 and 4 missed their words.

To see it, tap with `Input.dispatchTouchEvent` or `Input.emulateTouchFromMouseEvent`.
`Input.synthesizeTapGesture` hides it, since here that doesn't click even a plain button.

**2. Merged balloons can have no tail to be seen.** Press "New strip". Draw a quick, smooth loop of
340 by 160 round (760, 510), and type "Mind the sill!". Draw one of 300 by 90 round (850, 435), and
type "No.". Choose Mr. Bramble for both. They should merge and have one tail toward him, since
README.md says that a chain has a tail just when it has a speaker. They merge, but no tail shows, on
the desk or in a saved PNG. The only note is "No retort is read too soon." In 14 of the 1,830 random
panels, thoughts among them, a tail that wasn't hemmed in had under 6 pixels showing.

**3. Composed letters split a run of typing into many steps of Undo.** In an empty balloon, type
"Déjà vu, café" with each accent composed, as a Mac's dead keys do. One Undo should empty it, since
README.md says that a run of typing is one step. It takes four, and stops at "Déjà vu, caf´", "Déj`"
and "D´". The one Korean word 안녕하세요 takes ten, and stops at half-made text such as 안녕하셍.
Japanese does the same.

### For the owner to decide

- **A pen that rests before the loop turns speech into a whisper.** Put it down for a second, with a
  tremor of under half a pixel, and then draw a smooth loop in one second. It's a whisper. After five
  seconds of a perfectly still pointer, the same loop is speech.
- **A phone that's held sideways can stick at the panel.** At 844 by 390 the panel is 550 tall. While
  it fills the screen, a swipe is taken for a flick and doesn't scroll, even in the 10-pixel margin.
  The panel is also out of sight while its words are typed.
- **A row can end at a no-break space.** With U+00A0 after "Mr.", a small balloon had MR. / BRAMBLE
  PAID. With U+202F in "Bonjour !", the "!" began a row. The non-breaking hyphen is respected, but
  TICKET.md asks that lines with no break be lettered as they are today.
