# Notes

## Open questions about the spec
None.

## Rules that must always hold
1. After any edit, every cell has the class that a full rebuild would give it.
2. Trimming the contacts never loses the deepest one.
3. Skipping empty bricks never changes the contacts.
4. In one version, the same bodies in the same poses or motions give the same integers on every
   machine, and a sweep gives the same moment anywhere in the world. A later version changes the
   integers only where a ticket calls for it.
5. Bodies that overlap always get a contact, and no contact is in empty space. Its two cells are
   filled, and each holds its point, to within 1/256 of a cell.
6. Depths are fair. If a move of up to a cell would part the bodies, no contact is more than twice
   that deep, so a light touch never throws them apart. If two of their cells then overlap by more
   than 1/8, some contact is at least a sixth as deep as that overlap. A corner that has sunk into a
   flat surface keeps its depth, whatever else its body grazes.
7. The first and last moments of a motion give exactly the poses that were supplied.
8. Nothing passes through. Up to a sweep's hit, or through the whole frame if there's none, no two
   cells overlap by half a cell, unless they started so.
9. A pair is stopped only for a deep contact, which is one that's deeper than 1/8 of a cell, or to
   keep rule 8. A hit has exactly the trimmed contacts of its poses, and at least one.
   - **If no contact along the way is deep,** there's no hit. But rough bodies that would wedge
     together by half a cell are stopped just short of that. Cells that start so may rest or leave.
   - **If a pair starts with a deep contact and isn't parting,** it's stopped at the first moment.
     So one that's resting, sliding or sinking is. It's parting if no contact is deeper than 3/8,
     and each deep one, trimmed or not, is opening by at least 1/64 of a cell a frame. If the
     slowest is opening by less, it may count as either.
   - **If a pair is parting,** its deep contacts alone don't stop it, so long as they keep getting
     shallower, even if they're still deep when the frame ends. So a flat floor holds no straight
     bounce from up to 3/8 deep, though a deep sideways contact at a chip or at the floor's edge
     can. If something stops the pair before it's out of its dent, the hit is at the first moment.
     It's sure to count as out once it has had no deep contact for an unbroken sixteenth of the
     frame.
   - **Any other hit** has no deep contact. It's at the obstacle, and not at a surface that the
     bodies only slid on. A new sweep from there, away from the obstacle or along it, isn't stopped
     by it.

## Other rules
- A cell's class is the number of axes on which it lacks a neighbor, on either side: three for a
  corner, two for an edge, one for a face and none for the interior. So the middle of a thin plate
  is a face, and the middle of a rod is an edge.
- A body's grid never grows, and a body that breaks in two is still one body.
- Removing an empty cell, or adding a filled one, does nothing.
- Surfaces that are within 1/8192 of a cell count as touching, with a depth of 0. There's no wider
  margin for contacts that are about to happen.
- The point where a sunken edge crosses the surface isn't a contact, since its deeper end is one.
- Where two edges cross and one ends inside the other body, the depth is that of its end. For two
  boxes that have just met, that's at least half their overlap. For rough bodies it can be a sixth,
  and is under half in about 1 in 200,000 light touches.
- The contacts that are added to keep the sixth in rule 6 are as deep as their cell's overlap, less
  about five times the depth of the deepest other contact.
- Swapping the two bodies reverses the normals, but ties and rounding may then go another way.
- Trimming keeps only one of two contacts that are within half a cell, added up over x, y and z, and
  whose normals are within 60 degrees. So it may return fewer than the limit.
- When trimming puts off a contact of depth 0, "another direction" means 60 degrees or more from the
  deepest. Unless its normal is along x, y or z, a depth of up to 1/8192 counts as 0 there, since
  rounding can give that to surfaces that are flush.
- Whether a contact is opening goes by its normal before that's rounded to 16 bits. It only matters
  on a turned surface, at over 1,000 cells a frame.
- Cells that start overlapping by a hair less than half a cell, up to about 1/170 less, count as
  about to pass through. Their pair is stopped at the first moment, even if it's parting.
