# Balloons With a Temper

This web page is for making a comic strip in which two neighbors, Mrs. Quince and Mr. Bramble, trade
barbed proverbs across a lane. You draw each speech balloon freehand, and the way that you draw it
decides its *temper*:

| | Slow | Quick |
|-|-|-|
| **Smooth** | whisper | speak |
| **Rough** | think | shout |

The page letters your words to suit the balloon, leads its tail round the other balloons, warns you
if a retort would be read too soon, and saves the strip as a picture.

## Make a first strip

Run this in the project's folder, and open http://127.0.0.1:8080.

    stet run --watch

1. Press "New strip", which clears away the sample quarrel.
2. In the left half of the sky, draw a smooth oval in about a second. It becomes a speech balloon.
3. Flick from its lower edge toward Mrs. Quince, at the left window. The balloon gets a tail.
4. Type `Good fences make good neighbors.`
5. At the same height on the right, quickly draw a loop of spikes. It becomes a shout.
6. Flick from its lower edge toward Mr. Bramble, and type `Then build a higher one!`
7. The balloons are numbered 1 and 2, and the page says "No retort is read too soon."
8. Press "Save PNG". You get balloons-with-a-temper.png, which is 2400 by 1600.

## The words used here

- A *strip* has one to six *panels*. The *desk* is the large view of the panel that you're working
  on.
- A *line* is one balloon's words, speaker, temper and loop. The *script* lists a panel's lines in
  the order that they're spoken.
- A *row* is a row of lettering. A *break* is where you ask for a new row, and a *stretch* is the
  part of a line between breaks, or all of a line that has none.
- A *chain* is a lone balloon, or several that have merged.
- A tail is *hemmed in* if no way round the other balloons is found for it, or its end can't be
  seen.
- A *retort* is any line that comes after one of the other neighbor's in the script. There's a
  *mix-up* if it would be read before that line.
- Sizes are in pixels of the 1200 by 800 panel. The *readable size* has capitals 15 pixels tall.

## What's proved, in brief

It's proved, for every strip, that:

- every typed word appears once, in order, inside its balloon
- a balloon grows before its letters shrink below the readable size
- balloons merge only when their tails point to the same speaker
- no change loses or alters another line, and every line is in exactly one panel
- a strip that this version saved opens as it was
- given the reading numbers, every mix-up is reported.

The page checks on every call that no row runs across a break, that a tail is clear or gets a note,
and that "Fix it" has mended its mix-up. Reading a stroke, the controls, Undo, storage and speed are
only tested. So is what appears on the screen, since the proofs cover just what the page works out.
They don't rule out a panic on the way. Where a rule says that words fit, it means that the page's
search found a fit, and it's only tested that it finds any reasonable one.

## The rules

**A rule is only tested unless it's marked as proved or checked.**

### Drawing and choosing

- A tail's flick can end the loop's own stroke, or start again from the balloon's edge.
- The largest balloon is 1060 by 370, and spans the sky. A loop that's larger, or too small for a
  word, is brought within those limits.
- A rest before the loop doesn't count, while the pen stays within 2 pixels of where it came down,
  or 2 of the screen's if those are larger. Under a twentieth of a second isn't a rest.
- A pen takes over from a finger, so a palm can rest on the panel. What the finger began is dropped.
- A click or a tap on a balloon puts the cursor at the end of its words, and never changes the
  strip. A finger or a pen may slip by 8 pixels of the screen. You drag a balloon by its words or
  its number.
- Without a pointer, the four cards under the panel add balloons. Esc leaves a line's words, and the
  arrow keys then move its balloon. Typing or Backspace goes back to the end of its words. Delete
  deletes it, and so does Backspace if it has no words. The keyboard can't size or shape a balloon,
  or move it past one that spans the sky.
- A proverb that's in the strip isn't suggested again, even if you've put breaks in it.
- A message that's repeated takes the place of the one that's showing.

### Lettering

- **Proved:** A balloon has every character of its line but the separators, once and in order, with
  nothing added. Words are split at separators, and before a Chinese or Japanese character. If one
  is broken anywhere else, the rest of it starts a new row.
- **Proved:** Each word or part of one has just one box, of its measured size, which can be reached
  from the balloon's middle without meeting the outline. No box lies over another balloon's word,
  and no box or outline leaves the frame or reaches onto a face.
- It's only tested that words are measured rightly and inked in their boxes, that a letter keeps its
  accents, and that an outline goes round its middle. In slanted letters, an I's accent may overhang
  its box by a tenth of a capital's height, and the device's accents and descenders by nearly a
  fifth.
- The separators are spaces, breaks and control characters. A row may end between any two words,
  even at a no-break space. It may also end after a hyphen, dash or ellipsis between letters, but
  not after the non-breaking hyphen, or between figures.
- Words are lettered in capitals, in the page's own stroke alphabet, so they measure the same on
  every device. A word with any other character, or with two accents on a letter, is set in the
  device's type, and made to fill its box. That's been measured in only one font.

### Growing

- **Proved:** An outline is made from its own line's loop and temper, at no less than the size that
  was taken from the loop. It's only tested that it comes out at that size, and grows a little at a
  time.
- **Proved:** Letters are below the readable size only in the largest balloon, and only if the words
  don't fit that at the readable size, either whole or broken between any letters.
- A note says when letters are below that size. The size is meant for the saved picture, and is
  under 5 pixels of a phone's screen.
- If one wide word is all that doesn't fit, the balloon grows sideways, and gets taller only as its
  rows need. For two such words, it grows both ways until it holds the narrower.
- A word that's too wide for the largest balloon at the readable size breaks between its letters,
  with no hyphen. That's judged on the row where it falls, so if long words fit alone but not
  together, the widest break, and no letter has to shrink.

### Breaks

- Shift+Enter, or the ↵ button beside a line's words, puts a break at the cursor. A pasted line
  feed, return, vertical tab, form feed, or next-line, line or paragraph separator is one too.
- **Proved:** The page finds every break between two words, and adds none.
- **Checked on every call:** A layout is thrown away if a row runs across a break. So it's proved
  that every word before a break is wholly above every word after it.
- There are no empty rows, though the script keeps just what was typed. A stretch of only invisible
  characters, such as a zero-width space, is lettered as a blank row.
- To keep each stretch whole on one row, letters of any temper shrink as little as they must, down
  to the readable size. If that won't do, they're the largest that give the fewest rows. That's
  judged where the stretch falls, and the words sit half a row above or below the middle if only
  that saves a row.
- The rows share a center, as near to the balloon's middle as lets them all fit. If there's no such
  place, a row leaves it only as far as it must.
- **Proved:** A balloon with breaks stays the size of its loop if its words fit that, on any number
  of rows, in any letters from the readable size to its temper's largest.
- Otherwise it grows, and just downward if that keeps every stretch whole and takes less room. More
  than about 13 rows make the largest balloon, with smaller letters. A lopsided one may refuse the
  150 rows that can be typed.

### Directions

- Each word reads the way of its first letter, which for Hebrew and Arabic is from the right, even
  if it has both directions. A mark that touches a word is part of it, so the comma in
  `said שלום, and` is at the Hebrew word's left. A *lone mark* is a word with no letter or digit.
- **Proved:** A later word is on a lower row, or on the same one. Each stretch runs the way of its
  own first letter, or from the left if it has none. A phrase that reads the other way is turned
  round within its row.
- **Proved:** A lone mark stays between phrases that read opposite ways, and doesn't split a phrase.
  A number goes the way of the word before it in its stretch, or else of the stretch.
- So `said שלום 3 times` has the 3 at the Hebrew word's left. In `said שלום — 3 times`, the dash and
  the 3 stay after that word, though the script's field turns them round with it.
- After a stretch's last letter, a lone mark goes the way of the stretch, unless a number follows. A
  lone bracket isn't turned round, and Unicode's invisible marks of direction don't reorder words.

### Placing and merging

- **Proved:** Two balloons are apart, but for their tails, unless both have the same speaker, and
  both or neither are thoughts. Each is in just one chain, and a chain of several has one speaker.
- Such balloons in one panel merge into one shape once they overlap, and not before. One with no
  tail merges with nothing.
- A balloon stands aside from any that it can't merge with. If it has nowhere to go, the others make
  room. A line is refused, with a message, if they can't or if it has over 300 characters. A refused
  change leaves the page and Undo alone.
- **Proved:** Putting in a line is either refused or gives it a balloon, in its old place in the
  script or at the end. Every other line keeps its words, speaker, temper, loop and place in the
  script.
- **Proved:** A line of up to 300 characters isn't refused if its words fit a balloon that has room
  where it was put. It goes just there, and no other moves.
- **Proved:** Dragging a balloon and "Fix it" change nothing in the script. Deleting takes out only
  that line, and reordering moves only that line.

### Tails

- **Proved:** A chain has a tail just when it has a speaker, and its route leads from the middle of
  one of its balloons to that speaker's head.
- **Checked on every call:** Unless a tail is hemmed in, its route misses every balloon outside its
  chain once it has left its own, and no balloon covers its last 10 pixels, or a thought's last
  bubble. It's proved that neither check leaves out a balloon.
- A route is found wherever there's a way 60 pixels wide. That's only tested, and so are finding the
  neighbor that a flick points at, inking a tail along its route, and finding its end.
- A tail that's hemmed in gets a note, and is drawn behind the other balloons. Tails may cross.
- A chain's own balloons don't hem its tail in. If they would hide it, it starts where its route
  last leaves the chain, and may come nearer to the speaker's face.
- A balloon's number moves to another shoulder if it would cover a tail's end, unless none is free.

### Reading order

- The balloons are numbered in the order that they're likely to be read, which is a judgment.
- **Proved:** A panel's numbers carry on from the count of balloons before it, with no gap, and no
  two balloons share one. Given those numbers, each mix-up within a panel is reported, and nothing
  else is.
- The warning's "Fix it" moves one balloon up or down, if that mends the mix-up and makes no new
  one. Otherwise it stages the balloons afresh, in whichever of a few ways moves them least, which
  mends every mix-up. Only with over four balloons, or one of over 350 by 200, may it say that it
  can't.
- **Checked on every call:** If "Fix it" moves anything, that retort is no longer read too soon, and
  no warning is left about two lines that were in order before.

### Panels

- Each panel has a small picture, which is marked if it has a warning or a note. Choosing one puts
  it on the desk, and the buttons beside them add, move and delete a panel.
- Each line's menu splits the panel there, or sends the line to the next or the previous panel, but
  not past either end of the strip.
- **Proved:** A strip has one to six panels. Adding, moving, deleting or editing one leaves the
  others as they were, but for their reading numbers, and in order. After a split, a send or a
  panel's move, the strip has each line just as often as before, with the same words, speaker,
  temper and loop.
- **Proved:** A split leaves every balloon as it was, with the earlier ones in their panel and the
  rest in the next. No other panel changes.
- **Proved:** A sent line comes first in the next panel's script or last in the previous one's, and
  the rest of that script is as it was. If it has room where its balloon sat, it goes just there and
  moves no other, until a mix-up is mended. Nothing moves in the panel that it left, and no third
  panel changes.
- Where the line arrives, each retort that's newly read before some line is mended. An older mix-up
  is left, unless that mends it too, and so is one that's made by a split or by a line's leaving.
  Mending takes about half a second with 20 balloons, and up to ten seconds with 40.

### Undo

- Ctrl+Z undoes a change, in whichever panel it was, for up to 500 steps. A run of typing is one
  step, and so is a run of erasing, or a "Fix it".
- Typing over something starts a new step, and so does a keyboard that makes a letter by erasing the
  last. A letter that only gains an accent hasn't been typed over.
- Whatever a dead key or an input method composes at one go is one edit, once it's made, and leaves
  no step if it's given up. A letter that you leave half made is kept as it stands, so Undo can stop
  there.
- Undo shows the panel where the change began, and Redo the one where it ended. If "New strip" or
  "Open strip" left that panel the same, they show the first that differs.
- After those two, the old strip lasts only as long as Undo does, which a reload or another tab's
  change clears.

### Saving

- The browser keeps one strip, which every tab shares, and a crash may lose its last minute of
  saves. "Save strip" and "Open strip" keep a strip in a file.
- Another tab's change replaces the strip here, and can move the cursor to another line. The desk
  stays at the same panel number, or else the last. A tab that slept through that catches up at its
  own next change, which is dropped with a message.
- **Proved:** A strip that this version saved comes back with all its panels and lines, and with
  each balloon where it was and lettered as it was. The trip through JSON is only tested.
- **Proved:** Each saved line that was read either opens in its own panel, in order and with its
  words, speaker, temper and loop, or is listed as left out.
- A line is left out if it doesn't fit, can't be read or is past the sixth panel. It's quoted in
  full with its panel's number, in a message that stays until it's closed.
- A file is a strip if it has a list of panels, and any of them has a list of lines. Any other file
  changes nothing. A panel with no such list opens empty, and if the browser's copy has none at all,
  the sample opens. Either way, the message quotes all that was saved there.
- An older version's strip is lettered afresh, so balloons may change size or move, and a line may
  be left out. Its breaks now count, and a dozen in one line may crowd a line out.
- A panel from before there were strips opens as a strip of one. Reload any tab that's still open
  from then, since it can't read a strip, as it will say, and a change there replaces the strip.

### Pictures and screens

- A PNG or an SVG has the whole strip or the desk's panel, with white between panels, and each looks
  as it does alone. If a phone can't make so large a PNG, the page suggests an SVG.
- **Proved:** Each panel's place is 1200 by 800 and within the picture, at least 40 to the right of
  or below each earlier one.
- In the desk's panel, the neighbors act out the selected line. In any other, each acts out their
  last.
- The layout suits six sizes of laptop, and phones from 320 to 440 wide. A phone that's held
  sideways can't scroll while the panel fills its screen.
- Stet's pages are experimental. This one has been tried only in Chromium, with the pen, touch and
  input methods all emulated.

## The code

    stet prove --thorough            # proves the claims
    stet test --thorough --scripts   # runs the tests, some of them in Chromium

The code is all in site/src. The files in the first seven rows have no vars or views.

| Job | Files |
|-|-|
| Geometry and the cast | geometry, vector, cast, sample, proverbs |
| Reading the pen | stroke, temper, shape, outline |
| Lettering | alphabet, words, pieces, stretches, layout, room, rows, lettering, direction |
| Placing balloons | hull, balloon, panel, crowding |
| Tails and reading order | route, tail, tail_ink, chains, reading, untangle |
| The strip and Undo | strip, pacing, timeline |
| What's saved | saved_panel, saved_strip, sheet |
| State | studio, browser_copy, pen |
| Commands | editing, typing, arranging, strip_file, export, messages |
| The artwork | artwork, copies, inking, scenery, neighbors, colors |
| The page round it | app, stage, badges, guide, script, notes, overview, icon_button |

A file's tests are beside it, and breaks.tests follows a break through the whole page. The files
named `*_helpers.tests` hold what the tests share. The scripts in test/ need Python 3. They drive
Chromium themselves, to give it a pen, to compose letters and to measure ink and time, which a page
test can't.

The script is extra/sortable, Undo is extra/undo, the small pictures are widgets/tabs, and the
menus, file button, toasts, tooltips, shortcuts and icons are Stet's too. extra/gestures and
extra/zoomable were left out, since a drag on the panel has to draw and not pan. The small pictures
don't use extra/sortable, since they have no room for its handles, and their arrow keys already
choose a panel.

To make a PNG, export.stet uses the opt-out `URL.any_create_object_url`, on the page's own SVG.
