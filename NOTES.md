# Notes

## Open questions
- **Which file format is "a plain list of points and triangles"?** We read Wavefront OBJ, which is
  such a list, and which scanning software exports.
- **Are two points with the same coordinates one point?** Not unless `--weld` is given. An edge is a
  pair of point numbers, so an unjoined seam is open, as it is to other software that loads the file.
- **Can a scan hold several bones?** We take it to hold one. Any other piece is a loose fragment,
  however large, unless it's the wall of a cavity.
- **Is a sealed cavity a defect?** We say no, since CT scans of real bone have them.
- **Do faces that only touch "pass through each other"?** We say yes, unless they touch only at a
  corner or an edge that both have. Two surfaces can cross exactly along their edges, and would
  otherwise be passed as sound.

## Rules that must always hold
1. An edge is called open exactly when one triangle uses it.
2. A tunnel through the bone with a complete wall is never reported as a hole.
3. Volume is given only for pieces that are closed and consistently oriented.
4. Faces that pass through each other are always found, and faces that merely adjoin never are.
5. Turning over the patches that are called inside-out leaves the surface facing the right way.
6. Every defect is in exactly one place, near that place's coordinates, and larger places come first.
7. A file with a defect, or one that can't be read in full, is never called sound.
