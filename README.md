# Balloons With a Temper

Mrs. Quince and Mr. Bramble trade barbed proverbs across a lane, and you draw what they say. Loop a
rough balloon, flick a tail toward one of them, and type. How you drew the loop is how it's said:

| | Slow | Quick |
|-|-|-|
| **Smooth** | whisper | speak |
| **Rough** | think | shout |

- The flick can end the loop's own stroke, or start again from the balloon's edge.
- Drag a balloon by its words or its number. One neighbor's balloons merge if you push them together.
- The script lists the lines in the order that they're spoken, and the numbers show the order that
  they're likely to be read. If a retort would be read first, the page says so and offers to fix it.
- Without a pointer, the four cards under the panel add balloons. Esc leaves a line's words, and the
  arrow keys then move its balloon.
- The panel is kept in the browser, and saves as a PNG or an SVG. Ctrl+Z undoes a change.

The page is written in Stet, whose pages are experimental. It has been tried only in Chromium.

    stet run --watch                 # serves it at http://127.0.0.1:8080
    stet prove --thorough            # proves the claims
    stet test --thorough --scripts   # runs the tests, some of them in Chromium

## The rules

**Every typed word appears once, in order, inside its balloon.**
- Proved: each word has just one box, of its measured size, that's further along the same line than
  the word before or on a lower one. The box can be reached from the balloon's middle without
  meeting the outline. Where two balloons touch, their words are still apart.
- Only tested: splitting text into words, measuring them, that an outline goes round its middle,
  that balloons stay in the frame and off the faces, turning Hebrew and Arabic round within their
  lines, and drawing the words in their boxes.

**A balloon grows before its text shrinks below the readable size,** which is capitals 15 pixels
tall in a panel that's 1200 wide.
- Proved: letters are below that size only in a balloon of the largest size, which spans the sky,
  and only if the line breaker couldn't fit them in it at the readable size. A balloon is never
  smaller than the size that was taken from its loop.
- Only tested: that the line breaker finds a fit when there's a reasonable one, and that a balloon
  grows a little at a time.

**Balloons merge only when their tails point to the same speaker.**
- Proved: in any panel, two balloons are apart unless both have the same speaker, and only one
  speaker's balloons are counted as one chain, which shares a tail.
- Only tested: which neighbor a flick points at, that one speaker's balloons do merge when they
  overlap, drawing a chain as one shape, and finding a clear place for a balloon.

These are proved too:
- Putting in a line either gives it a balloon or leaves the panel as it was.
- The reading numbers run from 1, and no two balloons share one.
- Given those numbers, each retort that's read before an earlier line of the other neighbor's is
  reported, and nothing else is. Whether a reader would agree with the numbers is a judgment.
- A tail's route that's called clear misses each obstacle that it was given, once it has left its
  balloon. That's checked on every call. Choosing the obstacles, finding a route and inking along it
  are only tested.

The proofs cover calls that return. Reading a stroke's temper, making room, Undo, saving and all
that the views draw are only tested.

## Where the brief was silent

- A retort is any line that comes after one of the other neighbor's in the script.
- A thought doesn't merge with spoken words, and a balloon with no tail merges with nothing.
- A balloon stands aside from any that it can't merge with. If it has nowhere to go, the others make
  room. If they can't, the change is refused with a message, as is a line of over 300 characters.
- A loop that's larger than the sky, or too small for a word, is brought within those limits.
- If no way round is found for a tail, a note says so and it's drawn behind the other balloons.
  When two such tails block each other, one lies over the other's balloon, though under its words.
- Words are lettered in capitals, in the page's own stroke alphabet, so they measure the same on
  every device. A word with any other character is set in the device's type, fitted to its box.
- Another tab's change replaces the panel here, and clears Undo.

## The code

It's all in site/src. These files have no vars or views:

| Job | Files |
|-|-|
| Reading the pen | stroke, temper, shape, outline |
| Lettering | alphabet, words, room, lines, lettering, direction |
| Placing balloons | hull, balloon, panel, crowding, saved |
| Tails and reading order | route, tail, chains, reading, untangle |

studio and pen hold the state, and app has the page. The script is extra/sortable, Undo is
extra/undo, and the toasts, tooltips, shortcuts and icons are Stet's too. Three parts were left out:
extra/gestures and extra/zoomable, since a drag on the panel has to draw and not pan, and
widgets/menus, since plain selects and two buttons are enough.

To make a PNG, export.stet uses the opt-out `URL.any_create_object_url`, on the page's own SVG.
