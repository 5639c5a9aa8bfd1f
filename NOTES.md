# Notes

## Rules that must always hold
1. An edge is called open exactly when one triangle uses it.
2. A tunnel through the bone with a complete wall is never reported as a hole.
3. Volume is given only for pieces that are closed and consistently oriented.
4. Faces that pass through each other are always found, and faces that merely adjoin never are.
5. Every defect is in exactly one place, near that place's coordinates, and larger places come first.
6. A file with a spike or any other defect, or one that can't be read in full, is never called sound.
7. Turning over the patches that are called inside-out leaves the surface facing the right way. On a bone
   that lacks at most a tenth of its surface, even a thin, curved one such as a skull cap, they're exactly
   the faces that face into it. The limits are sponges, tight scrolls and small parts between branching
   edges, as README.md says.
8. Turning over every face of a sound scan gets every face called inside-out, and changes no piece's role.
9. A cavity that's mostly in solid bone stays one, despite crossings or loose fragments outside. The limit
   is a dome that faces the fossil and surrounds most of it, or the mirror image of such a scan.
10. Listing a face again never hides or changes a hole.
11. Reordering a scan's faces never changes its spikes, or which piece is the bone, except between equal
    areas. The other exception is a face that's listed both ways round, which faces as its first listing
    does.
12. Mending loses no bone. No point moves, and the only faces dropped are spare ones and specks. It never
    drops a loose fragment that has more faces than the bone, once spare faces are gone. Nor does it drop
    or cover over a part that only an unjoined seam cuts off: without `--weld`, it refuses a scan with
    such a seam, though never for other doubled points. README.md says where real bone can pass for a speck.
13. A lid never makes a defect: it crosses nothing, has no face without area, and leaves none of its
    edges open, branching or twisted.
14. What's reported after mending is exactly what checking OUT reports.
15. No file is ever replaced without `--replace`, and the scan's own file is never changed even with it.
    The limits are a scan that's piped in and a killed run's hidden file, as README.md says.
16. OUT is only ever the whole old file or the whole new copy, even if the run fails or is killed.

## Other rules
### Reading
- A line that isn't a point, a triangle, a comment, or about normals, textures, materials or groups is
  refused. So are a face that comes before its points, a coordinate beyond ±1e60, where areas could
  overflow, a lone CR within a line, a `vn`, `vt`, `vp` or `s` line with over three values, and a file
  with no triangles. Otherwise, only the first word of an ignored line is checked.
- A coordinate with `#` straight after its decimal point, as in `1.#QNAN0`, is refused as `nan` is.
  Anywhere else, even in a color or a normal, `#` starts a comment.
- Points that no face uses are counted, and otherwise ignored.

### Edges, holes and copies
- An edge is a pair of point numbers, so an unjoined seam is open.
- A face that names a point twice isn't a triangle, so it uses no edges. One with three points on a
  line does use its edges. It crosses nothing itself, but neighbors that touch along it do.
- A surface that's pinched together at a single point isn't faulted for that.
- The outline of an open fragment is a hole too.
- Where open edges could close a rim in two ways, as at a flap beside a hole, the flap edges are those
  of the part with the fewest faces.
- A copy has the same three points as an earlier face, in any order, after any welding. It counts as a
  triangle for open and branching edges, areas and volumes. But holes, twisted edges and which side is the
  inside are judged without the copies. A face and its copies are then each inside-out if they face into
  the bone, and join the patch that they adjoin.

### Which side is the inside
- A piece is as *enclosed* as the share of the view that it fills from the hollow side of its faces, on
  average over up to 128 spots. That's 100% if it's closed, 80% for a cube with no lid, 64% for a
  hemisphere, 45% for three sides of a cube around a corner, and 0% if it's flat. It has an inside if it's
  over 55% enclosed, or over 10% if its holes add up to no more than an eighth of its area. A closed piece
  has one however tiny it is, and a flat island is never called inside-out as a whole.
- Parts of a piece that meet only at branching edges are each judged for an inside by themselves.
- Faces that cross, and those that share a corner with them, have no say in which side is the inside,
  unless there are no others. So a spike through the bone is a crossing, and isn't called inside-out.

### Cavities
- A shell inside the bone is a cavity if it faces its own interior, and a fragment if it faces out. One
  that's directly in a cavity's hollow, or in such a fragment, is a fragment whichever way it faces,
  even in a mirrored bone.
- Where over half of a piece's area is inside-out, every shell within it is taken as turned over with
  it. One that faces out is a cavity whose wall is inside-out, and one that faces its own interior is
  a loose fragment that's inside-out. Spikes, copies and cavities that touch the piece's skin don't
  count toward that half. A shell that's too open to have an inside stays as it is.
- A shell that crosses a wall lies where most of its area does, without its spikes. Each wall is weighed by
  itself, so a pore that many others overlap is a cavity unless one of them holds most of it.
- A shell at the mouth of a hole is inside the bone if the bone surrounds more than half of it, and
  outside if less than a tenth. In between, it's inside if most of it is walled in along four of the
  six directions of the axes.
- A shell that no one piece holds is still in the solid if several open pieces surround it together, as
  where holes or seams have cut a skin apart. If it has more area than they each have, they have to fill
  three quarters of its view.
- Where a skin passes through itself, what it encloses twice is solid, unless it has branching edges.
- A loose fragment may have cavities of its own, which other fragments outside it have no say in. But one
  that's too open to have an inside holds nothing by itself, even in the bone.

### Spikes
- A piece's middle is the median of its corners on each axis, copies included. Distances from it are along
  the axis on which they're greatest.
- Each tip is one defect, even if pieces share it. The defect names the tip, and has the area of the faces
  that use it. It's marked at the mean of the points that edges join to the tip, other tips aside, or at
  the tip if there are none.
- A spike's faces have no say in which piece is the bone, which side of an open piece is its inside, where
  a patch or a fragment is marked, the default radius or limit, or how finely coordinates are printed.
  They do count in a speck's area, and in the areas, volumes and boxes that are reported.

### Measures and places
- A piece is closed when exactly two triangles use each of its edges, so a branching edge rules out a
  volume.
- A piece's volume is all that it encloses, without subtracting cavities, even if it's wholly inside-out.
  It's marked unreliable if the piece has crossings, or else if it has a spike. The JSON gives those as
  `has_crossings` and `has_spikes`, and a loose fragment's `has_spikes` is false.
- A hole's area is that of the smallest lid that would close it. That's exact for a flat hole, and
  otherwise an estimate, which runs high for a long, narrow crack. Another defect's is the area of its
  faces, and a place's is the total.
- A defect has one position, however large it is. The largest defect without a place starts one
  there, which takes all the others without one that are within the radius.

### Mending
- `--up-to` and `--replace` need `--mend`.
- Seams are looked for, and the default limit is taken from the bone, once the spare faces are gone. Areas
  are compared with the limit in full, as the JSON gives them, and not as the text rounds them.
- An unjoined seam stops mending at any limit and wherever it is, even between loose fragments, or between
  two open sides of a face that has two corners in one place.
- A flat hole with nothing in the way is always filled, and a smooth bone that has lost 2% of its faces
  at random comes out sound. A hole stays open if the faces around it don't all face the same way.
- A lid has about the least area that it can without slivers. If something is in its way, others are
  tried. Where two holes' lids would cross, the first to be traced wins.
- With `--json`, the report gains `mended`, an object of `up_to`, `spare_faces`, `specks`, `turned_faces`,
  `filled_holes` and `filled_area`.
- OUT has the scan's lines in their order, less the dropped faces and the points that no face then uses. It
  keeps the scan's line endings and byte-order mark, and new lines end as the scan's first line does.
- Only faces' lines change, and they keep their spacing and comments. They get their points' new numbers,
  counted from 1 even if the scan counted back. A turned face swaps its last two corners, with their
  textures, and loses its normals. A dropped line takes its comment with it.

### Saving
- If OUT can't be written or replaced, or exists and there's no `--replace`, the exit code is 3, with a
  message and no report, and any old OUT stays. A scan that's refused comes first, with 2.
- The exit code is 3 though OUT is the new copy if only the report can't be written, or if the disk fails
  just after the copy has taken OUT's place.
- OUT is the scan's own file, or the ordinary file that the report goes to, under any name: another
  spelling, a symbolic or hard link, or a redirect. Another file with the same contents isn't.
- With `--replace`, the copy, the report and the exit code are as if OUT hadn't existed. OUT keeps its
  permissions, and any other hard link to it still has the old file. A symbolic link stays, and the file
  that it leads to is replaced or made.
- A folder, a pipe, a device, a descriptor such as /dev/stdout or a file that the user may not write can't
  be replaced, but /dev/null discards the copy.
- If two runs replace one OUT at once, the last to save wins, and each reports on its own copy. But a
  run that meets one without `--replace` in the middle of saving gives way, and exits with 3.
