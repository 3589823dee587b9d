# Reviews

Nothing here is still open. The bug and four of the questions have been fixed, and README.md gives the
other six as limits.

## 2027-01-09, at 6d3e601

One bug was found, and it's in speed. No wrong verdict, wrong move list, lost work or panic was seen.

### What was tried

All of it was on the built page, in Chromium, with a mouse and keys. Touch wasn't tried again.

- 220 random plans, some at the limits of every measurement, with pins and skips. Each was checked
  as given, after a new size and after arranging, which made 3,186 turns. The sheet's verdicts agreed
  with a separate pinhole model, to within 2 mm on the label, and its moves and marks agreed exactly.
  Arranging failed no turn that had passed, and arranging again changed nothing.
- Printing to PDF: 30 turns, long names, dark mode, and with a notice showing.
- Odd numbers and names, half-typed fields, sliders, Undo, dragging a skipped turn, and two tabs.
- Replacing a plan and getting it back, a file cut short or with a byte order mark, and a damaged save.
- Shows of 30 to 100 products.

### Bug: a smaller table freezes a long show for minutes

**Input.** Choose New, and a bare table. Make the table 240 × 120 cm. Add 100 products at the size
that they come in, and a turn for each of products 2 to 100. Press Arrange the show. Then type 200
in Table width, and press Enter.

**Right answer.** The new layouts within a few seconds. A stream of several hours can have this many
products, the page sets no limit on them, and arranging the whole show afresh takes under a second.

**What it did.** The page didn't respond for 3 minutes 43 seconds, with no sign of progress and no
way to cancel. Then it gave its usual notice. The same kind of show, opened from a file and arranged:

| Products and turns | Table, cm | New width, cm | Frozen for | Arranging takes |
|-|-|-|-|-|
| 30 | 180 × 75 | 140 | 1 s | 0.4 s |
| 60 | 240 × 90 | 200 | 22 s | 0.6 s |
| 80 | 240 × 90 | 200 | 83 s | 0.7 s |
| 100 | 240 × 120 | 200 | 192 s | 0.8 s |

Taking 15 cm off the depth instead froze the show of 80 for 48 s.

### For the owner to decide

These break no rule, but each was seen and could hurt someone. The likeliest to matter come first.
A place is centimeters from the left, then from the front.

1. **A corrected typo can turn a failing product into a pass.** In the sample's turn 1, put Jasmine
   tea at 48, 17, where it's under the comments on Classic. Type a Width of 1, and then 9 again. Its
   label shrank from 7.2 cm to 1 cm and stays so, and it now passes. There's no notice, and README.md
   doesn't say that a label shrinks with its box. Should the page say so, or give the label back?
2. **A sold-out product is still put out, and taking it off changes the letters.** Skip the sample's
   turn 4. Turn 1 still says "Put Pu'er brick at D", and turn 3 still fails behind it. Take it off in
   turns 1 to 3, and E, F and G become D, E and F, on a table that's already taped.
3. **Room to spare covers only the featured product,** though the field says "a product". Arrange the
   sample, and put Pu'er brick at 49, 0 in turn 1. The turn isn't tight. At 48 it is, so the label
   can be hidden when the crew sets each of the two within 1 cm of its mark.
4. **Some of an arranged show's tags can't be taped down.** In the arranged sample, B and G are 0 cm
   from the front, so their tags hang wholly off the table. A and H are 2 cm apart, and overlap on
   the map. On a 180 cm table, one of that pair hides the other's letter.
5. **A list can leave a product in midair.** Make both risers 12 cm high, and have Low riser take Tall
   riser's place under Mooncakes. The list is "Take Tall riser off the table. Leave Mooncakes in
   place. Put Low riser at B." Nobody is told to hold the mooncakes.
6. **"No clear spot was found" can be said when there's one.** Give the sample a table 240 cm wide
   and a 100 mm lens. Turn 1 says that, and advises a riser or moving the camera, but Arrange the
   show then makes it pass with neither changed.

## 2027-01-09, second review, at 85e382f

No new bug was found. The code hasn't changed since the review above, so its bug and questions stand.

### What was tried

All of it was on the built page, in Chromium, and looks where the review above didn't.

- 4,200 random edits in 70 sessions, made on the page. After each, the shading, the green dots and the
  Foldable's picture were sampled, and agreed with a separate ray model, apart from rounding at edges.
  Nothing overlapped, and no move disturbed another turn, or anything but a riser's own products.
  Move to a clear spot always gave a pass. Undo retraced each session, and Redo brought it back.
- Emulated touch, at ten widths from 320 to 1920 pixels. Also two fingers, a finger on a slider during
  a drag, scrolling from a slider, and reordering turns.
- Drawing, moving and resizing overlays past the screen's edges, tracing, and deleting every phone.
- Numbers in Chinese, German and Arabic locales, full-width digits, a name left unfinished in an input
  method, and downloads with odd titles.
- Full storage, going Back to the page after another tab has saved, and reloading after a product
  has been deleted and another added. No work was lost, and no letter changed.
- Printing on A5 from a phone, and with 120 marks. The screen draws only the marks that are in view,
  but all of them are printed.
- Other edits in an arranged show of 100 products. The slowest was widening a product, at 4 s. Its
  sheet took 4 s to open and 16 s to print.

### For the owner to decide

Each was seen, and starts from the sample. The likeliest to matter come first.

1. **Ctrl+Z just after typing a size looks like Undo, but isn't.** Type 40 in Table width, press Enter
   and then Ctrl+Z, and click elsewhere. The width is 80 again, but the five things that were pushed
   aside stay there, and turn 2 is now tight. Only the field's text was undone, and that was then
   entered as a new size. Two presses of the Undo button mend it. The same keys leave the label
   shrunk in question 1 above, where a failing product then passes with no notice.
2. **One arrow key can move a thing half a meter,** though README.md says 1 cm, or 5 with Shift. Click
   Pu'er brick, and press Right seven times. The last press takes it from 24.5 to 74.5 cm, past both
   risers. A riser can also pick up a product in this way. Take off Wild honey, and put Jasmine tea
   at 60, 11. Press Down twelve times on Low riser: it jumps 9 cm to get under the tea, and then
   carries it, even on the way back. The jump is deliberate, but neither README.md nor the page says so.
3. **Dragging a product by its star can drag its riser.** In turn 2, drag the star on Mooncakes from
   two pixels above and to the right of its middle. Mooncakes is what's picked, but Tall riser moves too.
4. **The question before replacing a plan promises more than Undo gives.** It says "Undo can bring it
   back, but only until the page is reloaded." Replace a plan, and then press the arrow keys 200 times
   on a product, which is 2 m of nudging. The old plan is gone. Only README.md gives that limit.
