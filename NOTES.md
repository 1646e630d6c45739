# Notes

## Open questions about the spec
- It doesn't say whether "the same integers" has to hold from one version to the next. Here a mend
  may change them, and mends have changed which contacts irregular bodies get and which cells those
  name. So a replay is only good for the version that recorded it.
- It doesn't say how deeply bodies may overlap. Here rule 6 holds up to a cell. Beyond that, an
  irregular body's contact can point the wrong way, and be as deep as the body is thick. A crate of
  4 cells that's 3.6 cells into both a floor and a wall of 12 is sent out through the wall. Finding
  the true way out would take a search of the whole bodies, which would be much slower.
- It doesn't say how exact a depth has to be. Where two edges cross and one ends inside the other
  body, the depth is that of its end. For two boxes that have just met, that's at least half their
  overlap. For rough bodies it can be a sixth, and is under half in about 1 in 200,000 light touches.
- It doesn't say what shape a cell has in a collision. Here a cell is a true cube, and not the ball
  that some engines use, so a body stands on its real corners.
- It doesn't define the classes. Here a cell's class is the number of axes on which it lacks a
  neighbor, on either side: three for a corner, two for an edge, one for a face and none for the
  interior. So the middle of a thin plate is a face, and the middle of a rod is an edge.

## Rules that must always hold
1. After any edit, every cell has the class that a full rebuild would give it.
2. Trimming the contacts never loses the deepest one.
3. Skipping empty bricks never changes the contacts.
4. The same bodies in the same poses always give the same integers.
5. Bodies that overlap always get a contact, and no contact is in empty space.
6. A light touch never gets a deep contact, which would throw the bodies apart. If a move of up to a
   cell would part them, no contact is more than twice that deep.
7. A contact's cells are filled, and its point is in each of them or in one of the 26 cells around.
8. A corner that has sunk into a flat surface keeps its depth, whatever else its body grazes.

## Other rules
- Surfaces that are within 1/8192 of a cell count as touching, with a depth of 0. There's no wider
  margin for contacts that are about to happen.
- The point where a sunken edge crosses the surface isn't a contact, since its deeper end is one.
- Trimming keeps only one of two contacts that are within half a cell, added up over x, y and z, and
  whose normals are within 60 degrees. So it may return fewer than the limit.
- Swapping the two bodies reverses the normals, but ties and rounding may then go another way.
- A body's grid never grows, and a body that breaks in two is still one body.
- Removing an empty cell, or adding a filled one, does nothing.
