# Notes

## Open questions about the spec
- It doesn't say whether "the same integers" has to hold from one version to the next. Here a mend
  may change them. One has: about 1 in 100 contacts of rough bodies named a cell that was two
  cells from its point, and now names the cell between. No point, normal or depth changed, but a
  replay that broke those cells off, and was recorded before the mend, will go another way.
- It doesn't say what shape a cell has in a collision. Here a cell is a true cube, and not the ball
  that some engines use, so a body stands on its real corners.
- It doesn't define the classes. Here a cell's class is the number of axes on which it lacks a
  neighbor, on either side: three for a corner, two for an edge, one for a face and none for the
  interior. So the middle of a thin plate is a face, and the middle of a rod is an edge.

## Rules that must always hold
1. After any edit, every cell has the class that a full rebuild would give it.
2. Trimming the contacts never loses the deepest one.
3. Skipping empty bricks never changes the contacts.
4. The same bodies in the same poses always give the same integers.
5. Bodies that overlap always get a contact, and no contact is in empty space.
6. A light touch never gets a deep contact, which would throw the bodies apart.
7. A contact's cells are filled, and its point is in each of them or in one of the 26 cells around.

## Other rules
- Surfaces that are within 1/8192 of a cell count as touching, with a depth of 0. There's no wider
  margin for contacts that are about to happen.
- Where two edges cross and one ends inside the other body, the depth is that of its end, which can
  be somewhat less than the bodies' overlap.
- The point where a sunken edge crosses the surface isn't a contact, since its deeper end is one.
- Trimming keeps only one of two contacts that are within half a cell, added up over x, y and z, and
  whose normals are within 60 degrees. So it may return fewer than the limit.
- Swapping the two bodies reverses the normals, but ties and rounding may then go another way.
- A body's grid never grows, and a body that breaks in two is still one body.
- Removing an empty cell, or adding a filled one, does nothing.
