# Reviews

## 2027-01-08, at 407fc00

I drove the built page in Chromium with mouse events and keys. I tried Keep against Undo, Invert,
the eraser, "Thicken" and other spacings, double clicks, two tabs, a killed browser, broken links,
keys in the print dialog, flicks, and the overlay against each fan alone, pixel for pixel. On pads
full of hatching, no step took over 4 s. Tests that I didn't commit ran "Thicken" on 500 random
drawings with kept detail, and made fans for 300 seeds, with no panic, hang or ring left over.

Each bug was seen in the page. Places are in mm from the middle of the first pad, right and down.
Mirror is off and the stripes are 0.8 mm, unless a step says otherwise.

### Bugs

**1. A bold line that's later erased to a hairline gets no warning, if it was once kept.**
- Input: Clear the face, and set the stripes to 1.6 mm. Draw from (-12, 0) to (12, 0) with the 2.4 mm
  brush, and press "Keep". Set the stripes to 0.8 mm. The note reads "Every detail is bold enough for
  these stripes." Erase from (-16, 1.2) to (16, 1.2) with the 4.0 mm brush, which leaves 0.4 mm.
- Right: rings and a warning, as the same steps give without "Keep" (8 rings). The maker never kept
  this hairline. SPEC.md has them warned of any detail that's too fine, and README.md says "Fine
  detail that you draw later is ringed as usual, even where a kept one used to be."
- Seen: no rings, and the note changes by itself to "Fine detail kept." "Print on film" gives no
  warning. The line can't be made out in the fans.

**2. "Thicken" cuts a kept whisker in two.**
- Input: Clear the face, turn Mirror on, and make a dot at (0, 0) with the 8.0 mm brush. With the
  1.2 mm brush draw (3, -1.8) to (22, -5.8), (3, 0.2) to (22, 0.2), and (3, 2.2) to (22, 6.2). Press
  "Keep", and turn Mirror off. Draw (4.8, -12) to (4.8, 12) with the 0.8 mm brush. Press "Thicken".
- Right: the whiskers stay whole. README.md says that "Thicken" leaves kept detail alone, and has it
  give way only where the ringed detail "can neither grow nor go". This line can go, since the face
  without it has no ring.
- Seen: 9 kept cells are rubbed out, and a 2 mm gap parts the middle right whisker from the nose. The
  note reads "Fine detail kept." Undo takes it back. It happened at all seven places that I tried for
  the line from 4.4 to 5.3 mm right, and not at 5.6, 6.4 or 7.2 mm.

**3. Finer stripes ring a kept line again, and ring a drawing that was bold enough for wider ones.**
- Input A: Clear the face, and set the stripes to 1.4 mm. Draw from (-5, -8.66) to (5, 8.66) with the
  2.8 mm brush, and press "Keep". Set the stripes to 1.2 mm.
- Input B: open the sample drawing, which is bold enough at 0.8 mm. Set the stripes to 0.6 mm.
- Right: no rings. README.md says that a detail is "kept for the stripes that you saw it in, and for
  finer ones". And what was just called at least 1.6 mm wide can't be "under 1.2 mm wide".
- Seen: A has 2 rings on the kept line. B has 6 rings on the first face and 2 on the second, so keeping
  the ticket's line at 0.8 mm and then choosing 0.6 mm brings the warning back too. "Print on film"
  warns in both A and B. Of 87 random 1.6 mm lines that were kept at 0.8 mm, 19 were ringed at 0.6 mm.

### For the owner to decide

- **Should a kept detail be ringed again once it's made thinner?** Keep a level 1.2 mm line, and erase
  along it until 0.4 mm is left. It stays kept, with no warning in print, but falls from 83% dark in
  the fans to 62%, where plain stripes are 50%. This is bug 1 with no change of stripes.
- **Should "Thicken" rub out the whole of a new line beside a kept one?** Keep the ticket's line, and
  draw another like it 1.6 mm higher. "Thicken" removes it, though there's open paper above it to grow
  into. A test asks for this, but README.md only has a line go where it has no room.
- **Should "Invert", pressed twice, forget what was kept?** The drawing is as it was, but the rings
  are back. Undo, pressed twice, does bring it back kept.

## 2027-01-08, a second look, at 1accb18

I drove the built page in Chromium, in places that the review above left. I tried "Thicken" with
nothing kept, on inked and carved faces, and phones, high contrast and README.md's gap about dots.
Phones and touches were emulated. Bugs 1 to 3 weren't tried again, and the code hasn't changed since.

I found nothing wrong with these:
- The Demon's downloaded SVGs, laid on each other at both rim marks and both sizes, and the pages and
  rules of PDFs printed from a phone or a dark theme.
- One fan alone, by eye, when both faces are the same or one is blank.
- Blocked storage, which is reported, and Back to a cached page after another tab has drawn.
- 60 lines drawn by key, then undone and redone, and the Undo key after "Thicken".
- 250 random touches and presses on the stage, some with two fingers or cancelled.

### Bugs

Places are given as above, and the stripes are 0.8 mm.

**4. "Thicken" fills in a carved line that has room to grow. Half a mouth can go.**
- Input A: Press "Carve a mask", and leave Mirror on. With the 0.8 mm brush, erase from (0, 10) to
  (12, 8), which makes a shallow smile. Press "Thicken".
- Input B: the same with Mirror off, erasing from (-12, 10) to (12, 8).
- Right: one unbroken slit, 1.6 mm wide, as the same lines give in ink on a clear pad. README.md has a
  thin line rubbed out only "wherever it has no room to grow", and the mask has no other mark.
- Seen: in A the left half is widened, but the right half is gone, except for a dot at its tip. B
  becomes six dashes. The note reads "Every detail is bold enough for these stripes." Undo takes it
  back.
- How often: of 54 lone curved smiles, carved too thin for 0.8, 1.2 or 1.6 mm stripes, 18 came out in
  pieces. So did 6 of 12 straight slits that rise to the right. No straight slit that falls to the
  right did, nor any of 53 inked lines and smiles.

**5. With a dark high-contrast theme, the maker can't see the fans.**
- Input: Emulate `forced-colors: active` with a dark scheme, or start Chromium with
  `--force-high-contrast --force-dark-mode`. Choose "Make your own", and then "Print on film".
- Right: the fans show beside each pad, and the sheet shows in the dialog. README.md says "Draw two
  faces, and watch the real fans beside them."
- Seen: both previews and the sheet are black on black, so their places look empty. With the flags, the
  previews are black on nearly black. The pads still show, and the stage is dim but can be played.

**6. On a phone held sideways, the stage stops the page from scrolling.**
- Input: On a touch screen of 844 by 340 px, scroll "Find the faces" down by 200 px. Swipe up, to reach
  the hints and buttons under the stage.
- Right: some part of the screen that a finger can find scrolls the page.
- Seen: the stage is 494 px tall and fills the screen. Swipes at eight places, from 8 px inside the left
  edge to 8 px inside the right, scrolled nothing. Only those within 4 px of an edge did. The cue and
  "How close" are also out of sight while the fans are in view.

### For the owner to decide

- **Should a dot that can't be seen in the fans be called bold enough?** README.md says that a dot just
  two stripes wide "comes out faint", but that's the size that "Thicken" makes. Clear the face, make
  0.8 mm dots at (-2, 3) and (2, 3) with Mirror off, and press "Thicken". The warning goes, and I could
  hardly find the dots in the fans. At 1.6 mm stripes, sixteen 3.2 mm dots all pass. They're 73 to 84%
  dark on a ground of 50%, and most look like ripples.
- **Should every maker's pair have the same answer?** Until "New pivot and angles" is pressed, any
  drawing has its pin 4.4 mm left and 4.1 mm down, and its faces at 15° left and 19° right. A friend who
  gets the link can read those angles under their own "Make your own".
- **Should the dialog say to print without background graphics?** With that option on and bug 5's
  theme, the second Large sheet is solid black in the PDF, and the first has a black border. Chromium
  darkens a plain page too. With the option off, both sheets are clear.
- **Should "Make your own" fit a screen under 357 px wide?** At 320 and 344 px it's wider than the
  screen. It fits at 360 px.
