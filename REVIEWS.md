# Reviews

## 2027-01-08, at 407fc00

I drove the built page in Chromium with mouse events and keys. I tried Keep against Undo, Invert,
the eraser, "Thicken" and other spacings, double clicks, two tabs, a killed browser, broken links,
keys in the print dialog, flicks, and the overlay against each fan alone, pixel for pixel. On pads
full of hatching, no step took over 4 s. Tests that I didn't commit ran "Thicken" on 500 random
drawings with kept detail, and made fans for 300 seeds, with no panic, hang or ring left over.

Each bug was seen in the page. Places are in mm from the middle of the first pad, right and down.
Mirror is off and the stripes are 0.8 mm, unless a step says otherwise.

### Bugs

**1. A bold line that's later erased to a hairline gets no warning, if it was once kept.**
- Input: Clear the face, and set the stripes to 1.6 mm. Draw from (-12, 0) to (12, 0) with the 2.4 mm
  brush, and press "Keep". Set the stripes to 0.8 mm. The note reads "Every detail is bold enough for
  these stripes." Erase from (-16, 1.2) to (16, 1.2) with the 4.0 mm brush, which leaves 0.4 mm.
- Right: rings and a warning, as the same steps give without "Keep" (8 rings). The maker never kept
  this hairline. SPEC.md has them warned of any detail that's too fine, and README.md says "Fine
  detail that you draw later is ringed as usual, even where a kept one used to be."
- Seen: no rings, and the note changes by itself to "Fine detail kept." "Print on film" gives no
  warning. The line can't be made out in the fans.

**2. "Thicken" cuts a kept whisker in two.**
- Input: Clear the face, turn Mirror on, and make a dot at (0, 0) with the 8.0 mm brush. With the
  1.2 mm brush draw (3, -1.8) to (22, -5.8), (3, 0.2) to (22, 0.2), and (3, 2.2) to (22, 6.2). Press
  "Keep", and turn Mirror off. Draw (4.8, -12) to (4.8, 12) with the 0.8 mm brush. Press "Thicken".
- Right: the whiskers stay whole. README.md says that "Thicken" leaves kept detail alone, and has it
  give way only where the ringed detail "can neither grow nor go". This line can go, since the face
  without it has no ring.
- Seen: 9 kept cells are rubbed out, and a 2 mm gap parts the middle right whisker from the nose. The
  note reads "Fine detail kept." Undo takes it back. It happened at all seven places that I tried for
  the line from 4.4 to 5.3 mm right, and not at 5.6, 6.4 or 7.2 mm.

**3. Finer stripes ring a kept line again, and ring a drawing that was bold enough for wider ones.**
- Input A: Clear the face, and set the stripes to 1.4 mm. Draw from (-5, -8.66) to (5, 8.66) with the
  2.8 mm brush, and press "Keep". Set the stripes to 1.2 mm.
- Input B: open the sample drawing, which is bold enough at 0.8 mm. Set the stripes to 0.6 mm.
- Right: no rings. README.md says that a detail is "kept for the stripes that you saw it in, and for
  finer ones". And what was just called at least 1.6 mm wide can't be "under 1.2 mm wide".
- Seen: A has 2 rings on the kept line. B has 6 rings on the first face and 2 on the second, so keeping
  the ticket's line at 0.8 mm and then choosing 0.6 mm brings the warning back too. "Print on film"
  warns in both A and B. Of 87 random 1.6 mm lines that were kept at 0.8 mm, 19 were ringed at 0.6 mm.

### For the owner to decide

- **Should a kept detail be ringed again once it's made thinner?** Keep a level 1.2 mm line, and erase
  along it until 0.4 mm is left. It stays kept, with no warning in print, but falls from 83% dark in
  the fans to 62%, where plain stripes are 50%. This is bug 1 with no change of stripes.
- **Should "Thicken" rub out the whole of a new line beside a kept one?** Keep the ticket's line, and
  draw another like it 1.6 mm higher. "Thicken" removes it, though there's open paper above it to grow
  into. A test asks for this, but README.md only has a line go where it has no room.
- **Should "Invert", pressed twice, forget what was kept?** The drawing is as it was, but the rings
  are back. Undo, pressed twice, does bring it back kept.
