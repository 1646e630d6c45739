# Reviews

Bugs 1 to 4 have since been mended, and the owner has settled the questions. README.md gives the
limits that remain.

## 2027-01-08, of 51f4b9c

Two bugs were found. Positions are in cells, rounded to the nearest fixed-point number. A body is
solid, unturned and pivoted at its grid's first corner, unless the case says otherwise. The first
body that's named stands still at (0, 0, 0). The crate is 4 by 4 by 4.

### Bugs

**1. A box that's 0.7 of a cell into a bin's rim gets only contacts of depth 0.**
- *Input.* The bin is 8 by 9 by 10, with the cells where y is 0, x is 0 or 7, or z is 0 or 9. The
  box is 4 by 5 by 5, with its pivot at (2, 2.5, 2.5) and the quaternion w = 1, x = -1, y = 4,
  z = -2. It's at (2.125, 10.375, 6.875).
- *The right answer* has a contact about 0.7 deep. A separate test of the cubes in floats says that
  the bin's cell [0, 8, 8] and the box's [3, 0, 1] overlap by 0.716. NOTES.md allows a depth as low
  as a sixth of the overlap, which is 0.12 here. README.md's warning about overlaps of more than a
  cell doesn't apply, since a move of 0.8, to (2.625, 11, 6.875), parts the bodies.
- *What it did.* `all_contacts` returned five contacts, each with a depth of 0. With the box 0.2
  higher, and so less far in, the deepest is 0.616. An engine would take the box to be resting
  there, and wouldn't push it out. A sweep in which it stays there gets no hit, though a pair that
  rests deep should be stopped. A sweep from outside does stop it before it gets there.
- It's rare. In 60 million drawn poses of a box around a bin, table, tube, step or wall, 14 could be
  parted by less than a cell, and had light contacts only, all under a sixth of the overlap.

**2. A parting pair that has got clear of its dent can still be held at the first moment.**
- *Input, with no turning.* The ground is 60 by 10 by 20. It has the cells where y < 2, but for a
  gap from x = 8 to 19, and a wall at x = 50. The crate goes from (2, 1.75, 8) to (52, 1.8125, 8).
  So it skims off the near side, touches nothing from 14% to 26% of the frame, and then clips the
  far side.
- *Input, on a flat floor.* The floor is 60 by 2 by 60. A box of 7 by 9 by 9, with its pivot at
  (3.5, 4.5, 4.5), goes from (30, 8.534, 30) and w = 2, x = 3, y = -4, z = 1 to (30, 7.572, 30) and
  w = 4, x = 6, y = -3, z = 5. It starts 0.299 deep and is parting. It's out of the dent from 20% to
  70% of the frame, and touches nothing from 26% to 62%. Then it comes down again.
- *The right answer* is an ordinary, light hit at the next thing that's met: with the crate's x from
  16 to 16.125, and from about 63% to 70% of the box's frame. README.md says "If it's out of the
  dent by then, it gets an ordinary hit at the obstacle", and so do rules 11, 12 and 14 in NOTES.md.
  README.md excuses only "a turning pair that was only out for a short while". The crate doesn't
  turn, and the box is out for half the frame.
- *What it did.* Both got a hit at moment 0, with the dent's contacts, of 0.25 and 0.299. If the gap
  runs on to x = 29, the crate gets the right kind of hit, at an x of 26.06.

### For the owner to decide
Each of these follows the written rules, but could hurt a user.
- **One chip in a floor can hold a straight bounce.** Take the cell [10, 1, 9] out of a floor of 60
  by 2 by 20. The crate falls from (9.8125, 2.5, 8) to (9.8125, 1.78125, 8) with no hit, and covers
  the hole. Its rise to (9.8125, 9, 8) is then held at moment 0, by a sideways contact of 3/16 that
  keeps its depth. With a tenth of the top cells missing, 447 of 20,000 bounces at a quarter of a
  cell a frame were held. On a whole floor, none was. Should a chipped floor count as flat?
- **So can the edge of a whole floor.** The crate falls from (59.8125, 2.5, 8) to (59.8125, 1.75, 8)
  with no hit, and its straight rise is held in the same way. Two of the ticket's rules disagree
  here: a flat floor holds no straight bounce, and a contact that keeps its depth stops the pair.
  Ground that's made of several bodies has such an edge at each seam.
- **A frame with no hit can end deeper than 3/8, too deep to bounce from.** On a floor of 30 by 2 by
  30, a crate with its pivot at (2, 2, 2) and w = 7, x = 6, y = -9, z = 1 falls half a cell, to
  (12.875, 5.06640625, 14.9375). It ends 0.395 deep, and its bounce is held. That was 1 of 60,000
  tilted drops.
- **Bodies that pass right through each other can look as if they only rest.** README.md calls the
  depths of such overlaps estimates, but doesn't say that they can all be 0. A grid of 4 by 5 by 5
  has the cells where x or y is 0. A panel of 5 by 5 by 1 at (1, -2, 2) goes through its floor, and
  is flush with its wall. Every contact has a depth of 0, and a sweep in which it stays has no hit.
- **A crate that skims into a wall loses its whole frame,** as the open question in NOTES.md says.
  That was seen, with 34 cells still to go to the wall.
- **Rings within rings are as slow as README.md warns.** One sweep took 16 s at 1,024 cells across.

### What else was tried
These found nothing. The shapes were boxes, bins, frames, stairs, tables, tubes, crosses, balls and
rubble, and the callers weren't committed.
- 200,000 random walks in steps of up to a cell, in which no light touch got a deep contact.
- A million pieces in hollows that were carved to fit them, nudged, and swept along their channels.
- 420,000 drawn runs of up to 30 sweeps in a row. None panicked, and none that started clear was
  found half a cell deep. No parting pair was stopped if its contacts kept getting shallower.
- 60,000 pieces sunk into a floor among clutter. All kept their depth, but for nine that were over
  0.8 deep, with the clutter standing on the floor itself.
- Times for plates of up to 1,024 cells that slide, spin, land or carry each other, for ball joints,
  and for a crate across terrain of 4,096 cells. Each sweep took under a second.

## 2027-01-08, a second review, of b739d56

This one looked at trimming, exact fits, edits, memory and large empty grids, and found two more
bugs. Its cases are written as the first review's are.

### Bugs

**3. One chip in a floor leaves a crate held up along only one edge.**
- *Input.* Take the cell [11, 1, 11] out of a floor of 60 by 2 by 20. The crate is 1/16 deep, at
  (8, 1.9375, 8), so 15 of its 16 lowest cells are on the floor. Call `contacts` with the default
  limit, or sweep the crate from (8, 3, 8) to (8, 1, 8), which stops it there.
- *The right answer* has upward contacts around the crate's middle. SPEC.md asks for well-spread
  contacts, and README.md says "Four contacts hold a body on one surface". It says to ask for more
  if a body may be wedged, but this one just stands on a floor. `all_contacts` has five upward ones.
- *What it did.* Only two point up, at (8, 1.9375, 8) and (12, 1.9375, 8). The other two point
  sideways, have a depth of 0, and are both at (12, 1.9375, 12). So nothing holds up the far side,
  and an engine would tip the crate into the floor. If [8, 1, 8] is gone too, only one points up.
- With 1% of the top cells missing, the middle was outside the upward contacts in 5% of 20,000
  places that were lined up with the floor's cells. With 10% missing, it was 59%. At any place and
  heading, and 1/16 deep, those were 0.05% and 1%.

**4. Two slotted plates that are pushed too far together get no contact that pushes them back.**
- *Input.* The first plate is 9 by 1 by 8, without the cells where x is 4 and z < 4. The second is
  1 by 9 by 8, without those where y is 4 and z > 3. At (4, -4, 0) the slots' ends just meet. Put it
  at (4, -4, 0.375).
- *The right answer* has a contact of 0.375 along -z, since that's the only short move that parts
  them. With the plate 0.01 further along x, the deepest contact is indeed 0.375. NOTES.md allows a
  depth as low as a sixth of the overlap, but not 0.
- *What it did.* All 16 of `all_contacts` have a depth of 0, and no normal has any z. The depths
  were also all 0 at each z that was tried, from 0.1 to 4. A sweep that rests at 0.375 has no hit.
  One from (4, -4, -9) to (4, -4, 1) stops 0.467 deep, with the same kind of contacts, so an engine
  has nothing to slow the plate with or push it out by.
- The symptom is bug 1's, but a sweep from outside leads right into it, and it happens whenever the
  fit is exact. Plates of 1 to 4 cells thick did it in either order, and in all of 1,000 turned
  rooms.

### For the owner to decide
- **The gap in NOTES.md about half a cell is real.** Two pieces shaped like a U fit as in bug 4. The
  first is 3 by 1 by 2 without [1, 0, 0], and the second is 1 by 3 by 2 without [0, 1, 1]. From
  (1, -1, 0.499), the second is held at moment 0 even if it's leaving, and every depth is 0, so an
  engine can't free it. The same goes for exactly 0.5, which rule 10 says may leave. From 0.501, it
  goes right through the first, to (1, -1, 5), with no hit, as rule 9 allows.
- **Four contacts don't always hold one plain box on another.** On a box of 6 by 3 by 7, put one of
  5 by 4 by 7 with its pivot at (2.5, 2, 3.5) and w = 1000, y = -350, z = 1, at (2.125, 4.96875, 6).
  Its middle is a cell inside the lower box's edge, but outside the four contacts. A fifth holds it.
  Of 100,000 drawn stacks, 17 were like that. Trimming can't know where the mass is, so should
  README.md promise less?
- **`contacts` can take gigabytes to return four contacts.** A plate of 4,096 by 3 by 4,096 has 30%
  of its cells missing, and the same plate lies on it at (1, 2.9375, 1). The call took the program
  from 21 MB to 6 GB, in 15 s. At 1,024 cells across it took 380 MB. README.md doesn't warn of this.
- **A sweep is slowed by empty space.** Two crates are each in the middle of an otherwise empty
  grid, pivoted there, and 100 cells apart. One makes a half turn about x, and the other about y.
  That takes 0.2 s in grids of 1,024 cells a side, and 30 s in grids of 4,096, against a microsecond
  in grids that fit them. Turns of a tenth of a radian take 2 ms and 0.5 s. It matters if a fragment
  keeps the grid that it broke from.

### What else was tried
The callers weren't committed.
- 57 million sweeps of small rubble, mostly on exact ties or a hair from them. None panicked, every
  overlap had a contact, and no flush touch had a deep one. Of 10 million hits, two were over 0.4
  deep, which led to bug 4. Another 22, with no turning, had no contact that opposed the move.
- 30 million poses and sweeps of two boxes, up to 4,096 cells long and all but parallel, against a
  test in floats. The depths were within the rules, and every hit could slide along its obstacle.
- Trimming for 80,000 boxes, discs, tables and crosses on a whole floor. Each was held up.
- 150,000 poses and sweeps on ground that had been dug and refilled. They gave the integers of a
  rebuilt body, with and without AVX-512.
- Two million motions between extreme quaternions, which turned as floats say they should.
- `stet add` and `stet release` in a new project, and README.md's example there. All worked.
