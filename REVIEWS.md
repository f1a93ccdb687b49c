# Reviews

## 2027-01-09, at 96bc925

⏎ stands for a break, and / parts the rows. A and B are the sample's first two lines.

### What was tried

All of it was on the built page, in Chromium.

- About 4,000 random steps of drawing, typing, breaking, dragging, splitting, sending and "Fix it".
  The letters stayed inside their outlines, no row spanned a break, and the script agreed with what
  was saved. Every run of 45 steps was undone, redone and reloaded with nothing lost.
- Breaks in lines of up to 150 rows or 300 characters, a break that's refused in mid-line, and the ↵
  button on an emulated phone, also while a keyboard is composing a word.
- Markup, control characters, invisible characters, emoji, Hebrew and Arabic. An SVG with markup and
  control characters in its words was well formed.
- A file opened twice, cut short, doubled, nested in another, damaged or in another encoding, and
  getting the old strip back by Undo. Two tabs, a tab that missed a save, and full storage.

Not tried: a real phone or pen, any other browser, and a tab from before there were strips.

### Bugs

**1. After a break, a row's words are lettered out of order if an earlier row reads the other way.**

| Make A | The row should read, from the left | It's lettered |
|-|-|-|
| `שלום⏎3 strikes and out` | 3 STRIKES AND OUT | STRIKES AND OUT 3 |
| `שלום⏎— Good day` | — GOOD DAY | GOOD DAY — |
| `שלום⏎I said לא to him` | I SAID לא TO HIM | TO HIM לא I SAID |

Each starts with the Hebrew word, and an Arabic one does the same. So does the reverse: after
"Well⏎", a Hebrew row that starts with a number has the number at its left, where it's read last.
SPEC.md says that every word appears in order, and the script's own field shows these rows in the
right order. The page gives no warning.

**2. A row that has only an invisible character is lettered as an empty row.** Paste "Well...⏎", a
zero-width space (U+200B) and "⏎no." over A. Text that's copied from a web page can have such blank
lines. It should be WELL... / NO., since TICKET.md and README.md say that there are no empty rows,
and the script shows only a blank line. It's lettered in three rows, with the middle one blank.
U+200E does the same, and so does U+FEFF before a first break. With U+200B after a last break, the
blank row is at the bottom.

### For the owner to decide

- **A dash can change sides with a Hebrew word, even with no break.** Make B `He said שלום — and left`.
  The script shows the dash after the Hebrew word, and the balloon has it before. It's like bug 1,
  but TICKET.md asks that lines with no break be lettered as they are today.
- **Another tab's change can move the cursor to a different line.** Leave the cursor in line 3 of the
  sample, delete line 1 in a second tab, come back and type "x". It goes to the end of "Least said,
  soonest mended.", which is now the third line, and not to the line that she was in.
- **"New strip" and then a reload loses the old strip for good,** as README.md says. The page doesn't
  ask first, or say that the strip was never saved to a file.
- **A strip that was saved before breaks counted can open without a line,** as README.md says. With
  the sample's third line saved as 12 rows of "Neighbors,", that line is left out. With the second
  saved as 14, the fourth line is. The words are quoted, but the loop, speaker and temper are lost at
  her next change. Ten rows opened whole in all four places.
- **A tall column takes the whole sky.** In a card's speech balloon, 13 rows of "No." are 280 by 353,
  and 14 are 1060 by 370. With 15 or more the letters shrink, with the note, though the panel is 800
  tall. README.md gives this limit too.
