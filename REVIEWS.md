# Reviews

## 2027-01-08, of 51f4b9c

Two bugs were found. Positions are in cells, rounded to the nearest fixed-point number. A body is
solid, unturned and pivoted at its grid's first corner, unless the case says otherwise. The first
body that's named stands still at (0, 0, 0). The crate is 4 by 4 by 4.

### Bugs

**1. A box that's 0.7 of a cell into a bin's rim gets only contacts of depth 0.**
- *Input.* The bin is 8 by 9 by 10, with the cells where y is 0, x is 0 or 7, or z is 0 or 9. The
  box is 4 by 5 by 5, with its pivot at (2, 2.5, 2.5) and the quaternion w = 1, x = -1, y = 4,
  z = -2. It's at (2.125, 10.375, 6.875).
- *The right answer* has a contact about 0.7 deep. A separate test of the cubes in floats says that
  the bin's cell [0, 8, 8] and the box's [3, 0, 1] overlap by 0.716. NOTES.md allows a depth as low
  as a sixth of the overlap, which is 0.12 here. README.md's warning about overlaps of more than a
  cell doesn't apply, since a move of 0.8, to (2.625, 11, 6.875), parts the bodies.
- *What it did.* `all_contacts` returned five contacts, each with a depth of 0. With the box 0.2
  higher, and so less far in, the deepest is 0.616. An engine would take the box to be resting
  there, and wouldn't push it out. A sweep in which it stays there gets no hit, though a pair that
  rests deep should be stopped. A sweep from outside does stop it before it gets there.
- It's rare. In 60 million drawn poses of a box around a bin, table, tube, step or wall, 14 could be
  parted by less than a cell, and had light contacts only, all under a sixth of the overlap.

**2. A parting pair that has got clear of its dent can still be held at the first moment.**
- *Input, with no turning.* The ground is 60 by 10 by 20. It has the cells where y < 2, but for a
  gap from x = 8 to 19, and a wall at x = 50. The crate goes from (2, 1.75, 8) to (52, 1.8125, 8).
  So it skims off the near side, touches nothing from 14% to 26% of the frame, and then clips the
  far side.
- *Input, on a flat floor.* The floor is 60 by 2 by 60. A box of 7 by 9 by 9, with its pivot at
  (3.5, 4.5, 4.5), goes from (30, 8.534, 30) and w = 2, x = 3, y = -4, z = 1 to (30, 7.572, 30) and
  w = 4, x = 6, y = -3, z = 5. It starts 0.299 deep and is parting. It's out of the dent from 20% to
  70% of the frame, and touches nothing from 26% to 62%. Then it comes down again.
- *The right answer* is an ordinary, light hit at the next thing that's met: with the crate's x from
  16 to 16.125, and from about 63% to 70% of the box's frame. README.md says "If it's out of the
  dent by then, it gets an ordinary hit at the obstacle", and so do rules 11, 12 and 14 in NOTES.md.
  README.md excuses only "a turning pair that was only out for a short while". The crate doesn't
  turn, and the box is out for half the frame.
- *What it did.* Both got a hit at moment 0, with the dent's contacts, of 0.25 and 0.299. If the gap
  runs on to x = 29, the crate gets the right kind of hit, at an x of 26.06.

### For the owner to decide
Each of these follows the written rules, but could hurt a user.
- **One chip in a floor can hold a straight bounce.** Take the cell [10, 1, 9] out of a floor of 60
  by 2 by 20. The crate falls from (9.8125, 2.5, 8) to (9.8125, 1.78125, 8) with no hit, and covers
  the hole. Its rise to (9.8125, 9, 8) is then held at moment 0, by a sideways contact of 3/16 that
  keeps its depth. With a tenth of the top cells missing, 447 of 20,000 bounces at a quarter of a
  cell a frame were held. On a whole floor, none was. Should a chipped floor count as flat?
- **So can the edge of a whole floor.** The crate falls from (59.8125, 2.5, 8) to (59.8125, 1.75, 8)
  with no hit, and its straight rise is held in the same way. Two of the ticket's rules disagree
  here: a flat floor holds no straight bounce, and a contact that keeps its depth stops the pair.
  Ground that's made of several bodies has such an edge at each seam.
- **A frame with no hit can end deeper than 3/8, too deep to bounce from.** On a floor of 30 by 2 by
  30, a crate with its pivot at (2, 2, 2) and w = 7, x = 6, y = -9, z = 1 falls half a cell, to
  (12.875, 5.06640625, 14.9375). It ends 0.395 deep, and its bounce is held. That was 1 of 60,000
  tilted drops.
- **Bodies that pass right through each other can look as if they only rest.** README.md calls the
  depths of such overlaps estimates, but doesn't say that they can all be 0. A grid of 4 by 5 by 5
  has the cells where x or y is 0. A panel of 5 by 5 by 1 at (1, -2, 2) goes through its floor, and
  is flush with its wall. Every contact has a depth of 0, and a sweep in which it stays has no hit.
- **A crate that skims into a wall loses its whole frame,** as the open question in NOTES.md says.
  That was seen, with 34 cells still to go to the wall.
- **Rings within rings are as slow as README.md warns.** One sweep took 16 s at 1,024 cells across.

### What else was tried
These found nothing. The shapes were boxes, bins, frames, stairs, tables, tubes, crosses, balls and
rubble, and the callers weren't committed.
- 200,000 random walks in steps of up to a cell, in which no light touch got a deep contact.
- A million pieces in hollows that were carved to fit them, nudged, and swept along their channels.
- 420,000 drawn runs of up to 30 sweeps in a row. None panicked, and none that started clear was
  found half a cell deep. No parting pair was stopped if its contacts kept getting shallower.
- 60,000 pieces sunk into a floor among clutter. All kept their depth, but for nine that were over
  0.8 deep, with the clutter standing on the floor itself.
- Times for plates of up to 1,024 cells that slide, spin, land or carry each other, for ball joints,
  and for a crate across terrain of 4,096 cells. Each sweep took under a second.
