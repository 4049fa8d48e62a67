# Reviews

Bugs 1 to 7 below have since been fixed. The owner has left all that was asked about as it is, and
README.md gives each.

## 2027-01-08, at 34a1542

Tried on the built page in Chromium: 31 strokes and sizes of stitch over half-done cardigans and then
30 Undos, compared stitch by stitch; a second tab that's hidden, closed or beside the first; leaving
the site and coming back; reloads; odd names; pinches; outlines that hang off the sheet; and a net of
7,830 stitches in Fine. Without a browser, 270 nets, spirals, combs, dots, scribbles and full sheets
were knitted, stored, fetched and undone. Nothing panicked, and no proved rule failed. I didn't try a
real GPU, a real touch screen or a full disk.

Places are in cells of the wide sheet. "The egg" is one closed stroke round the oval whose middle is
(180, 120), and which is 180 wide and 120 high. Each case starts with nothing stored.

### Bugs, worst first

**1. Naming a half-done creature just after using another tab can lose all the rest of its knitting.**

- Input: draw the egg and tap (180, 120). Two seconds later open the page in a second tab, which
  hides the first, and leave it for six seconds. Close it. Half a second after you're back in the
  first, open the wardrobe and type Biscuit. Close that, wait for "Cast off" and five seconds more,
  and reload.
- Right: Biscuit is dressed, in the same stripes. README.md says that knitting is stored every
  second, and that a creature stays just as it was left.
- Seen: Biscuit is back at row 6 of a cardigan that had been finished, with 971 stitches, and the
  rest is knitted again in other colors. No knitting was stored after the name, and nothing said so.
  It depends on timing: with the second tab open for 6 to 11 seconds it happened in 4 runs of 6, and
  in 1 of 4 if that tab was only switched away from. A page test shows it too, with `hide` on the
  first tab, eight seconds in the second, `close`, `show`, one second, and `name_newest`.

**2. A pinch whose first finger lands on a ball changes the yarn, and stops the show.**

- Input: draw the egg and tap (180, 120). At row 4, put one finger on the basket at (-54, 192) and at
  once another on the paper, and spread them. Or do that to the opening octopus, and zoom out again.
- Right: it only zooms. README.md says that it's a tap that chooses a ball, and that zooming doesn't
  make an animal stay.
- Seen: the egg's needles drop their ball for the one under the finger, which Undo can't take back.
  The octopus is still on the table long after it's dressed. After the same pinch from (20, 192), the
  show has gone on to the giraffe.

**3. A closed outline isn't colored in if it begins well out on the cloth.**

- Input: on a blank sheet, draw one stroke round the oval whose middle is (50, 120), and which is 180
  wide and 140 high, beginning and ending at (-40, 120).
- Right: the part that's on the paper is colored in, as it is if the same oval begins and ends at
  (140, 120). README.md says that a stroke that ends near where it began is colored in.
- Seen: a hollow C. A tap inside doesn't fill it either, since it's open to the sheet's edge.

### For the owner to decide

These look deliberate. I saw each, and each could cost a child something.

- **Should Undo ask before it deletes a creature?** Draw the egg, dress it and name it. Make a stray
  stroke, and press Undo twice in place of once. The egg, its name and its cardigan are gone from the
  wardrobe for good. Throw away asks first, but this doesn't, and there's no redo.
- **Should one tab's Undo reach past another tab's work?** Draw and dress the egg in one tab. In a
  second, name it and make a stray tap at (120, 120). One Undo in the first tab then deletes the egg
  in both, and the second's step that had its cardigan goes too.
- **Should two windows knit the same stripes?** With the half-done egg showing in both, each picks
  its own balls. At the cast-off, one window's finished stripes change under the child's eyes, with
  nobody having touched it. In one run 386 of the 971 stored stitches changed color.
- **Should another window leave alone the balls that Undo is saving?** With the egg in two windows,
  choose a ball at row 5, draw a limb, let that finish, and press Undo. The chosen ball had about 2 m
  and comes back with 3 cm, too little for a stitch, so the cardigan doesn't carry on from it.

## 2027-01-08, a second review, at f7e7027

The code is as it was, so the bugs above are still open. I looked elsewhere, and all of this held up:

- On the built page in Chromium: a full storage quota, storage cleared while the page is open, a
  wardrobe of 300, a GPU lost while the wardrobe's pictures are drawn, going offline, windows from
  320 by 100 to 9000 by 300, a pattern of 406 rows, and a double click on Throw away with "Yes" coming
  up under it. Nothing panicked in 3,500 random taps, drags, pinches, keys and turns of the screen.
- Without a browser: 1,400 of the show's animals, on both sheets, were each drawn in one piece,
  dressed, and fetched back dressed. On 6,400 new generated bodies, no loop was dropped, nothing was
  cast on in mid-air, and no patch was left bare.

The GPU was in software and the touch screen was emulated. I left two tabs to the review above.
Places and "the egg" are as they are there, and each case starts with nothing stored.

### Bugs, worst first

**4. A double click on a creature in the wardrobe unravels its cardigan.**

- Input: in a window of 1280 by 720, draw the egg, tap (180, 120), and wait for "Cast off". Press Draw
  my own, and draw a stroke. Open the wardrobe, and double-click the middle of the egg's picture.
- Right: the egg comes to the table in its cardigan. README.md says that a creature stays just as it
  was left until a person changes it, and this person only chose it.
- Seen: the second click lands on the egg, behind where the wardrobe was. Its face jumps to its left
  edge, its 974 stitches unravel, and the wardrobe stores that. Undo brings them back, but after a
  reload they're gone for good. It happened with the clicks 80, 200 and 350 ms apart, and needs only
  that the creature lies behind the click. On a phone of 390 by 844, with one egg in the middle of the
  tall sheet, a double tap on its picture does it, and so does one on the wardrobe's Close.

**5. A slip on the cloth stops the show, and leaves its animal half drawn.**

- Input: press Surprise me. A second later tap the giraffe's head at (60, 58), and at once drag from
  (-54, 130) to (-46, 122), which is bare cloth. Or make only that drag, beside the opening octopus.
- Right: nothing, since the drag draws nothing and touches nothing. README.md says that the crayon
  finishes an animal whose collar you've placed, and that the show goes on ten seconds after one that
  nobody has played with is dressed. After a tap on that spot, it does go on.
- Seen: the crayon vanishes, and "a Giraffe with Extra Legs" is a head and a stump of neck, cast off
  at 100 stitches. The octopus is still on the table 30 seconds after it's dressed.

**6. While you're zoomed in, a drag that begins on a ball changes the yarn, and doesn't move the table.**

- Input: draw the egg and tap (180, 120). At row 3, scroll to zoom in over (-54, 192), and drag from
  there with the mouse.
- Right: the table moves, and the knitting is left alone. README.md says that a drag moves the table
  while you're zoomed in, and the heading says "Drag to look around".
- Seen: the table stays where it is, and the needles drop their ball for the one under the pointer,
  which Undo can't take back. This is like bug 2, but with no pinch.

**7. A stroke that crosses itself isn't colored in if its loop pokes off the paper.**

- Input: on a blank sheet, draw a fish in one stroke through (260, 70), (180, 120), (120, 165),
  (40, 170), (-20, 120), (40, 70), (120, 75), (180, 120) and (260, 170).
- Right: its body is colored in, as it is if the same fish is drawn 40 cells to the right. README.md
  says that a stroke that closes a shape is colored in.
- Seen: it's hollow, and a tap inside does nothing. Unlike bug 3, this stroke begins and ends on the
  paper.

### For the owner to decide

These look deliberate, and I saw each.

- **Should a brush of the other hand end a stroke?** Halfway round the egg, touch a corner of the
  paper with a second finger for an instant. The first finger draws no more, though it never left the
  paper, so the egg is a U.
- **Should an animal be kept once a child has chosen its stripes?** Draw two creatures. Press
  Surprise me, choose balls for the giraffe, let it finish, and press Draw my own. The giraffe is gone
  for good, with no warning. It's neither a small sheet nor in the wardrobe.
