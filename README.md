# Balloons With a Temper

Mrs. Quince and Mr. Bramble trade barbed proverbs across a lane, and you draw what they say. Loop a
rough balloon, flick a tail toward one of them, and type. How you drew the loop is how it's said:

| | Slow | Quick |
|-|-|-|
| **Smooth** | whisper | speak |
| **Rough** | think | shout |

- The flick can end the loop's own stroke, or start again from the balloon's edge.
- A rest before the loop doesn't count, while the pen stays within 2 pixels of where it came down.
- A pen takes over from a finger, so a palm can rest on the panel. What the finger began is dropped.
- A click or a tap on a balloon puts the cursor at the end of its words, and changes nothing. A finger
  or a pen may slip by 8 pixels of the screen, and it's still a tap.
- Drag a balloon by its words or its number. One neighbor's balloons merge if you push them together.
- The script lists the lines in the order that they're spoken, and the numbers show the order that
  they're likely to be read. If a retort would be read first, the page says so and offers to fix it.
- Shift+Enter, or the ↵ button beside a line's words, puts a break at the cursor, and a pasted one
  counts too. It starts a new row in the balloon, and the letters get smaller to keep each row whole.
  There are no empty rows, though the script keeps just what was typed.
- Without a pointer, the four cards under the panel add balloons. Esc leaves a line's words, and the
  arrow keys then move its balloon. Typing or Backspace goes back to the end of its words. Delete
  deletes it, and so does Backspace if it has no words.
- A strip has one to six panels. Their small pictures mark any that has a warning or a note, and
  choosing one puts it on the desk. The buttons beside them add, move and delete a panel.
- Each line's menu starts a new panel there, or sends the line to the next or the previous panel.
- Reading numbers carry on from panel to panel. Mix-ups and merging stay within one.
- The strip is kept in the browser, and "Save strip" and "Open strip" keep it in a file. A PNG or an
  SVG has the whole strip or the current panel. Ctrl+Z undoes a change, in whichever panel it was.

The page is written in Stet, whose pages are experimental. It has been tried only in Chromium.

    stet run --watch                 # serves it at http://127.0.0.1:8080
    stet prove --thorough            # proves the claims
    stet test --thorough --scripts   # runs the tests, some of them in Chromium

The scripts in test/ need Python 3. They drive Chromium themselves, to give it a pen, to compose
letters and to measure ink and time, which a page test can't. The pen, touch and input methods are
all emulated.

## Limits

Sizes are in pixels of the 1200 by 800 panel.

- A line is refused, with a message, if it has over 300 characters or no room is found for it.
- The largest balloon is 1060 by 370, so a taller loop is squashed. Letters that won't go in it at
  the readable size shrink, and a note says so.
- The largest balloon holds about 13 rows at the readable size, so more breaks than that make a
  balloon of the largest size, with smaller letters. A lopsided one may refuse the 150 rows that can
  be typed. Breaks that were saved before they counted now do, so a line with a dozen or more may
  crowd a line out of its panel, which is then quoted.
- The readable size is meant for the saved picture. On a phone's screen those capitals are under 5
  pixels tall.
- There's one strip, which every tab shares. After "New strip" or "Open strip" the old one lasts
  only as long as Undo does, which a reload or another tab's change ends. A browser that crashes may
  lose its last minute of saves.
- A tab that's still open from before there were strips can't read one. It says so, and a change
  there replaces the strip, so reload it first.
- Sending a line into a jumbled panel takes as long as its "Fix it"s would: about half a second with
  20 balloons, and up to ten seconds with 40.
- A phone's browser may not make a PNG as large as a strip, and the page then suggests an SVG.
- Directions are sorted out a word at a time. A mark that touches a word is part of it, so the comma
  in `said שלום, and` is inked at the Hebrew word's left. A word that has both directions and no space
  is placed by its first letter. A number straight after a phrase counts as part of it, so
  `said שלום 3 times` has the 3 at the Hebrew word's left, as the script does. Unicode's invisible
  marks of direction don't reorder words.
- If she leaves a letter half made and does something else, it's kept as it stands, so Undo can stop
  there. A keyboard that makes a letter by erasing the last and typing another starts a new step.
- A row of only invisible characters, such as a zero-width space, is lettered as a blank row.
- A row can end at a no-break space.
- Another tab's change can move the cursor to another line.
- A phone that's held sideways can't scroll while the panel fills its screen.
- The keyboard can't size or shape a balloon, or move one past a balloon that spans the sky.

## The rules

The first three are the brief's, and what's proved of them holds for any panel, however it was made.
A line is one balloon's part of the script, and a row is a row of its lettering.

The proofs cover what the page works out, and don't rule out a panic on the way. Drawing the result
is only tested, in inking.tests. Where a rule says that words fit, it means that the page's search
found a fit. It's only tested that the search finds one whenever there's a reasonable one.

**Every typed word appears once, in order, inside its balloon,** wherever its rows end.
- Proved: a balloon's words have every character of its line but the separators, once and in order,
  with nothing added. Words are split at separators, and before a Chinese or Japanese character. If
  one is split anywhere else, the rest of it starts a new row.
- Proved: each word, or each part of a broken one, has just one box, of its measured size. The box
  can be reached from the balloon's middle without meeting the outline.
- Proved: a later word is on a lower row, or on the same one. Each stretch between her breaks runs
  the way of its own first letter, which for Hebrew and Arabic is to the left. With no letter, it
  runs to the right. A phrase that reads the other way is turned round within its row.
- Proved: a dash or other lone mark stays between phrases that read opposite ways, and doesn't split
  a phrase. A number goes the way of the word before it in its stretch, or else of the stretch.
- Proved: no word's box lies over a word of another balloon, and no box or outline leaves the frame
  or reaches onto a face.
- Only tested: which characters are separators (spaces, line breaks and control characters), where
  in a word a row may end, that a letter keeps its accents, which way a word reads, whether it's a
  lone mark, where such a mark goes after a stretch's last letter, measuring a word, that an outline
  goes round its middle, and inking each word in its box. In slanted letters, the accent on an I may
  overhang its box by a tenth of a capital's height, and the accents and descenders of the device's
  type by nearly a fifth.

**A balloon grows before its text shrinks below the readable size,** which is capitals 15 pixels
tall in a panel that's 1200 wide.
- Proved: a balloon's outline is made from its own line's loop and temper, at no less than the size
  that was taken from the loop.
- Proved: letters are below the readable size only in a balloon of the largest size, and only if the
  words don't fit that at the readable size, either whole or broken between any letters.
- Only tested: that an outline comes out at its size, which words are broken, that a balloon grows a
  little at a time, and sideways for one wide word, that the largest spans the sky, and that the
  readable size is inked 15 pixels tall. The device's type is measured too, but only in the font that
  Chromium chooses where the tests run.

**Balloons merge only when their tails point to the same speaker.**
- Proved: two balloons are apart unless both have the same speaker, and both or neither are
  thoughts. That leaves out their tails, which may cross.
- Proved: each balloon is in just one chain, which is a lone balloon or several that have merged. A
  chain of several has one speaker. A chain has a tail just when it has a speaker, and the tail's
  route leads from the middle of one of its balloons to that speaker's head.
- Only tested: which neighbor a flick points at, that one speaker's balloons become a chain when
  they overlap and not before, drawing a chain as one shape, and inking a tail along its route.

**Words on the two sides of a break never share a row,** and a line with no break between its words
is lettered as it was before breaks counted, but for where a lone mark goes among mixed directions.
- Proved: the page finds every break that stands between two words, and adds none.
- Checked on every call: a layout is thrown away if any row runs across one of those breaks. So it's
  proved that every word before a break is wholly above every word after it.
- Proved: a balloon with breaks stays the size of its loop if its words fit that, in any letters from
  the readable size to its temper's largest. They may fit only with a row broken again.
- Only tested: which characters are breaks, that rows are whole when they can be, in the largest
  such letters, that no row is empty, that rows share a center, how a balloon grows for its rows,
  and the keys and the button. So is the lettering of lines with no break, against a record of 36
  that was taken before breaks counted.

**No change loses or alters another line.**
- Proved: putting in a line, whether or not the others have to make room, is either refused or gives
  it a balloon, in its old place in the script or at the end. Every other line keeps its words,
  speaker, temper, loop and place in the script.
- Proved: a line of up to 300 characters isn't refused if its words fit a balloon that has room where
  it was put. It goes just there, and no other moves.
- Proved: carrying a balloon and "Fix it" change nothing in the script. Deleting takes out only that
  line, and reordering moves only that line.
- Only tested: finding another place for a balloon that has no room, that a carried balloon follows
  the pointer, that each control makes the change that it should, and Undo.

**Every line is in exactly one panel.** Splitting, sending, or adding or moving a panel never loses
or doubles a line, or alters its words, speaker, temper or loop. A refused change changes nothing.
Editing one panel never changes another, except for its reading numbers.
- Proved: a strip has one to six panels. After a split, a send or a panel's move, the strip has each
  line just as often as before, with the same words, speaker, temper and loop.
- Proved: adding, moving or deleting a panel, or putting an edited one in its place, leaves the
  others just as they were, and in order.
- Proved: a split leaves every balloon as it was, with the earlier ones in their panel and the rest
  in the next. No other panel changes.
- Proved: a line that's sent comes first in the next panel's script or last in the previous one's,
  and the rest of that script is as it was. Nothing moves in the panel that it left, and no third
  panel changes.
- Proved: a sent line that has room where its balloon sat goes just there, and moves no other. If
  that panel then has a mix-up, mending it may move balloons, but changes nothing in the script.
- Only tested: which mix-ups a line brought and that they're mended, that a refusal leaves the page
  and Undo alone, that the controls act on the current panel, the small pictures and their marks,
  and which panel is put on the desk.

**A saved strip opens with every panel as it was, and never loses a line without showing its
words.** A line that doesn't fit, can't be read or is past the sixth panel is left out, and quoted
in full with its panel's number, in a message that stays until it's closed. If no lines can be found
in what the browser kept, the sample opens, and the message quotes all that was saved. A file that
isn't a strip changes nothing. A panel that was saved before there were strips is a strip of one.
- Proved: each saved line that was read either opens in its own panel, in order and with its words,
  speaker, temper and loop, or has its words listed for the message.
- Proved: a strip that this version of the page saved comes back with all its panels, and no line is
  left out. Each is in its own panel, with its balloon where it was and lettered as it was.
- That isn't so for an older version's strip, which is lettered afresh. A balloon may change size, the
  others may move to make room, and a line may be left out.
- Only tested: the lines' trip through JSON, a file and the browser's storage, telling a strip from
  any other file, finding the words of a damaged line, and showing the message.

**Reading order and tails.** Every balloon or chain with a speaker shows a tail, or a note says that
it's hemmed in.
- Proved: a panel's reading numbers carry on from the count of balloons in the panels before it, with
  no gap, and no two balloons share one.
- Proved: given those numbers, each retort that's read before an earlier line of the other
  neighbor's is reported, and nothing else is.
- Checked on every call: once a tail's route has left its balloon, it misses each obstacle, or else
  the tail counts as hemmed in. It's proved that the obstacles include every balloon outside its
  chain.
- Checked on every call: no balloon covers the last 10 pixels of a tail, or a thought's last bubble,
  or else the tail counts as hemmed in. It's proved that every balloon in the panel is checked.
- Checked on every call: if "Fix it" moves anything, that retort is no longer read too soon, and no
  warning is left about two lines that were in order before.
- Only tested: that a route is found wherever there's a way 60 pixels wide, that a tail with none
  goes behind the other balloons and gets its note, that a chain's own balloons don't hem its tail
  in, finding a tail's end, which balloon gets which number, and that "Fix it" always finds a way
  with up to four balloons of 350 by 200 or less. Whether a reader would agree with the numbers is a
  judgment.

**A saved picture has each panel whole.**
- Proved: each panel's place is 1200 by 800 and on the sheet, at least 40 to the right of or below
  each earlier one.
- Only tested: the sheet's exact size and its rows, the white between panels, and that each panel
  looks as it does alone.

**Choosing a balloon, by mouse, finger or pen, never changes the strip.** That's only tested, with
drawn taps in six sizes of window.

Reading a stroke's temper, leaving out a rest, Undo of composed letters, the page's speed and its
layout are only tested, the last on six sizes of laptop and on phones from 320 to 440 wide.

## Where the brief was silent

- A retort is any line that comes after one of the other neighbor's in the script.
- A thought doesn't merge with spoken words, and a balloon with no tail merges with nothing.
- A balloon stands aside from any that it can't merge with. If it has nowhere to go, the others make
  room. If they can't, the change is refused.
- A rest's 2 pixels are the panel's, or the screen's where those are larger. A pen that leaves them
  within a twentieth of a second hasn't rested.
- A loop that's larger than the sky, or too small for a word, is brought within those limits.
- If no way round is found for a tail, a note says so and it's drawn behind the other balloons.
  Tails may cross each other.
- If a chain would hide its own tail, the tail starts where its route last leaves the chain, and may
  come nearer to the speaker's face. A number moves to another shoulder of its balloon if it would
  cover a tail's end, unless none is free.
- "Fix it" moves one balloon up or down, if that mends the mix-up and makes no new one. Otherwise it
  stages the balloons afresh, in whichever of a few ways moves them least, and that mends every
  mix-up. Either is one step of Undo. With over four balloons, or one of over 350 by 200, it may say
  that it can't.
- A line may break after a hyphen, dash or ellipsis that stands between letters, but not after the
  non-breaking hyphen, or between figures.
- If one wide word is all that doesn't fit, the balloon grows sideways, and gets taller only as its
  lines need. For two such words, it grows both ways until it holds the narrower.
- A word that's too wide for the largest balloon at the readable size breaks between its letters,
  with no hyphen. That's judged on the line where it falls, so if several long words would each fit
  alone but not together, the widest break too, and no letter has to shrink.
- A break is any of Unicode's: a line feed, a return, a vertical tab, a form feed, or a next-line,
  line or paragraph separator.
- To keep a row whole, letters of any temper go as small as the readable size, and no smaller. If
  that won't do, the row is broken again, and the letters are the largest that give the fewest rows.
  That's judged where the row falls, and a balloon is narrower at its top and bottom. The words sit
  half a row above or below its middle if only that saves a row.
- The rows of a line with breaks share a center, as near to the balloon's middle as lets them all fit.
  If there's no such place, a row leaves it only as far as it must.
- A balloon with breaks grows only if its words don't fit at the readable size, even when its rows
  are broken again. It then grows just downward, if that keeps every row whole and takes less room.
- Words are lettered in capitals, in the page's own stroke alphabet, so they measure the same on
  every device. A word with any other character, or with two accents on a letter, is set in the
  device's type, squeezed or stretched to the width of its box.
- A lone mark is a word with no letter or digit. After a stretch's last letter it goes the way of the
  stretch, unless a number follows. In `said שלום — 3 times`, the dash and the 3 both stay after the
  Hebrew word, though the script's field turns them round with it.
- Each word reads the way of its first letter. A bracket that stands alone isn't turned round in a
  line that's read from the right.
- A proverb that's been broken into rows still counts as in the strip, so it isn't suggested again.
- A run of typing is one step of Undo, and so is a run of erasing. Undo keeps 500 steps.
- Whatever a dead key or an input method composes at one go counts as one edit, once it's made. One
  that's given up leaves no step. A letter that only gains an accent hasn't been typed over.
- Another tab's change replaces the strip here, and clears Undo. The desk stays at the same panel
  number, or else the last. A tab that was asleep and missed it catches up at its own next change,
  which is dropped with a message.
- A line can't be sent past either end of the strip. Its spot is where its balloon sits.
- Sending mends each retort that's now read before a line that it wasn't before, in the panel where
  the line arrives. An older mix-up there is left, unless that mends it too. Nothing moves in the
  panel that the line left, or in a split, even if their balloons then read in another order.
- Undo shows the panel where the change was begun, and Redo the one where it ended. If "New strip" or
  "Open strip" left that panel the same, they show the first that differs.
- A file is a strip if it has a list of panels, and any of them has a list of lines. A panel that has
  none opens empty, and the message quotes all that was saved for it.
- In a saved picture, the current panel's neighbors act out the selected line, as they do on the
  desk. In any other panel, each acts out their last line there.
- A message that's repeated takes the place of the one that's showing.

## The code

It's all in site/src. These files have no vars or views:

| Job | Files |
|-|-|
| Reading the pen | stroke, temper, shape, outline |
| Lettering | alphabet, words, pieces, room, lines, lettering, direction |
| Placing balloons | hull, balloon, panel, crowding |
| Tails and reading order | route, tail, chains, reading, untangle |
| The strip | strip, pacing, sheet |
| Saving | saved, saved_strip |

studio and pen hold the state, and app has the page. The script is extra/sortable, Undo is
extra/undo, the small pictures are widgets/tabs, and the menus, file button, toasts, tooltips,
shortcuts and icons are Stet's too. extra/gestures and extra/zoomable were left out, since a drag on
the panel has to draw and not pan. The small pictures don't use extra/sortable, since they have no
room for its handles, and their arrow keys already choose a panel.

To make a PNG, export.stet uses the opt-out `URL.any_create_object_url`, on the page's own SVG.
