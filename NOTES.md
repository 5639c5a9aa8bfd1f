# Notes

## Rules that must always hold
1. An edge is called open exactly when one triangle uses it.
2. A tunnel through the bone with a complete wall is never reported as a hole.
3. Volume is given only for pieces that are closed and consistently oriented.
4. Faces that pass through each other are always found, and faces that merely adjoin never are.
5. Every defect is in exactly one place, near that place's coordinates, and larger places come first.
6. A file with a spike or any other defect, or one that can't be read in full, is never called sound.
7. Turning over the patches that are called inside-out leaves the surface facing the right way. On a bone
   that lacks at most a tenth of its surface, even a thin, curved one such as a skull cap, they're exactly
   the faces that face into it. The limits are sponges, tight scrolls and small parts between branching
   edges, as README.md says.
8. Turning over every face of a sound scan gets every face called inside-out, and changes no piece's role.
9. A cavity that's mostly in solid bone stays one, despite crossings or loose fragments outside. The limit
   is a dome that faces the fossil and surrounds most of it, or the mirror image of such a scan.
10. Listing a face again never hides or changes a hole.
11. Reordering a scan's faces never changes its spikes, or which piece is the bone, except between equal
    areas. The other exception is a face that's listed both ways round, which faces as its first listing
    does.
12. Mending loses no bone. No point moves, and the only faces dropped are spare ones and specks. It never
    drops a loose fragment that has more faces than the bone, once spare faces are gone. Nor does it drop
    or cover over a part that only an unjoined seam cuts off: without `--weld`, it refuses a scan with
    such a seam, though never for other doubled points.
13. A lid never makes a defect: it crosses nothing, has no face without area, and leaves none of its
    edges open, branching or twisted.
14. What's reported after mending is exactly what checking OUT reports.
15. No file is ever replaced without `--replace`, and the scan's own file is never changed even with it.
    The limits are a scan that's piped in and a killed run's hidden file, as README.md says.
16. OUT is only ever the whole old file or the whole new copy, even if the run fails or is killed.

## Other rules
- The only format is Wavefront OBJ.
- Points with the same coordinates are one point only with `--weld`. An edge is a pair of point
  numbers, so an unjoined seam is open.
- A scan holds one bone. Any other piece is a loose fragment, however large, unless it's the wall of a
  cavity.
- A sealed cavity is no defect.
- Faces that touch count as crossing, unless they touch only at a corner or an edge that both have.
- A face that names a point twice isn't a triangle, so it uses no edges. One with three points on a
  line does use its edges. It crosses nothing itself, but neighbors that touch along it do.
- A copy is a face with the same three points as an earlier one, in any order, after any welding.
  Copies count as triangles for open and branching edges, areas and volumes, and cross their face.
- The holes are those of the same file without its copies, so a rim may run along an edge that only
  one face and its copies use. Such an edge is never twisted. A flap edge is always open.
- Which side is the inside, and which edges are twisted, is judged without the copies. A face and its
  copies are then each inside-out if they face into the bone, and join the patch that they adjoin.
- A piece is closed when exactly two triangles use each of its edges, so a branching edge rules out a
  volume.
- A piece that's wholly inside-out, or has crossings, still gets its volume. With crossings it's
  marked unreliable for those, and otherwise for a spike if it has one.
- A piece's volume is all that it encloses. Cavities are listed separately, and aren't subtracted.
- The bone is the piece with the most area that isn't a cavity. So a turntable that was scanned with
  the fossil is the bone if it has more area, and the fossil is then a loose fragment.
- An island that holes have cut off is a piece of its own. A flat one is a loose fragment, and is never
  called inside-out as a whole. A deeply hollow one that faces the right way is listed as a cavity.
- A shell at the mouth of a hole is inside the bone if the bone surrounds more than half of it, and
  outside if less than a tenth. In between, it's inside if most of it is walled in along four of the
  six directions of the axes.
- A shell that crosses several walls is weighed against each by itself, without its spikes. So a pore
  that many others overlap is a cavity unless one of them holds most of it.
- Where a skin passes through itself, what it encloses twice is solid, unless it has branching edges.
- A loose fragment may have cavities of its own, which other fragments outside it have no say in. But one
  that's too open to have an inside holds nothing by itself, even in the bone.
- A shell that no one piece holds is still in the solid if several open pieces surround it together, as
  where holes or seams have cut a skin apart. If it has more area than they each have, they have to fill
  three quarters of its view.
- A shell inside the bone is a cavity if it faces its own interior, and a fragment if it faces out. One
  that's directly in a cavity's hollow, or in such a fragment, is a fragment whichever way it faces,
  even in a mirrored bone.
- Where over half of a piece's area is inside-out, every shell within it is taken as turned over with
  it. One that faces out is a cavity whose wall is inside-out, and one that faces its own interior is
  a loose fragment that's inside-out. Spikes, copies and cavities that touch the piece's skin don't
  count toward that half. A shell that's too open to have an inside stays as it is.
- Parts of a piece that meet only at branching edges are each judged for an inside by themselves.
- A spike's tip is a point over 20 times as far from its piece's middle as two thirds of the piece's
  corners are, copies included. The middle is the corners' median on each axis, and distances are along
  the axis on which they're greatest.
- Each tip on the bone or on a cavity's wall is one defect, even if pieces share it. A loose fragment
  gets none, and its `has_spikes` is false. The defect names the tip, and has the area of the faces
  that use it. It's marked at the mean of the points that edges join to the tip, other tips aside, or
  at the tip if there are none.
- A spike's faces have no say in which piece is the bone, which side of an open piece is its inside,
  where a patch or a fragment is marked, the default radius, or how finely coordinates are printed.
  They do count in the areas, volumes and boxes that are reported.
- Faces that cross, and those that share a corner with them, have no say in which side is the inside,
  unless there are no others. So a spike through the bone is a crossing, and isn't called inside-out.
- Where open edges could close a rim in two ways, as at a flap beside a hole, the flap edges are those
  of the part with the fewest faces.
- Holes that touch corner to corner all around a shaft are many small holes or two large ones, as the
  order of the file's faces decides. They have the same open edges either way.
- The outline of an open fragment is a hole too.
- A surface that's pinched together at a single point isn't faulted for that.
- A hole's area is that of the smallest lid that would close it. That's exact for a flat hole, and
  otherwise an estimate, which runs high for a long, narrow crack. Another defect's is the area of its
  faces, and a place's is the total. Among equal places, more defects come first.
- A defect has one position, however large it is. The largest defect without a place starts one
  there, which takes all the others without one that are within the radius.
- A line that isn't a point, a triangle, a comment, or about normals, textures, materials or groups is
  refused. So are a face that comes before its points, a coordinate beyond ±1e60, where areas could
  overflow, a lone CR within a line, a `vn`, `vt`, `vp` or `s` line with over three values, and a file
  with no triangles. Otherwise, only the first word of an ignored line is checked.
- A coordinate with `#` straight after its decimal point, as in `1.#QNAN0`, is refused as `nan` is.
  Anywhere else, even in a color or a normal, `#` starts a comment.
- A file that was cut short isn't refused if what's left is valid. One that ends after a sound bone,
  among a second object's points or in zero bytes after a name or a comment, is called sound. Nor is a
  face seen that a lost line break has joined to a name or a comment.
- Tiny coordinates aren't refused. A face under about 1e-80 across gets an area of 0, so its defects
  aren't ranked, and an open bone under about 1e-100 across has no inside. A closed one still does.
- A scan with a huge fan of faces or many missed points may take minutes.
- Points that no face uses are counted, and otherwise ignored.
- The default limit for mending comes from the piece that's the bone once the spare faces are gone.
  Areas are compared with the limit in full, as the JSON gives them, and not as the text rounds them.
- An unjoined seam stops mending wherever it is, even between loose fragments, or between two open
  sides of a face that has two corners in one place.
- A speck's area includes any spike that it has.
- A flat hole with nothing in the way is always filled, and a smooth bone that has lost 2% of its faces
  at random comes out sound.
- A lid has about the least area that it can without slivers. If something is in its way, others are
  tried, but only a few on a long rim. Where two holes' lids would cross, the first to be traced wins.
- A piece that's too open to have an inside still gets its lid, even if it then turns out to be
  inside-out, as a shallow bowl that faces inward does.
- A hole stays open if the faces around it don't all face the same way, as on a Möbius strip.
- OUT keeps the scan's line endings and byte-order mark, and a face's spacing and comment. A dropped
  line takes its comment with it. New lines end as the scan's first line does.
- A face in OUT counts its points from 1, even if the scan counted back from the latest.
- If the scan is unreadable or has an unjoined seam, and OUT exists too, the exit code is 2. If only the
  report can't be written, it's 3, and OUT is the new copy.
- A scan is never mended in place. OUT is the scan's own file under any name: another spelling, a
  symbolic or hard link, or the file that standard input is redirected from. Another file with the same
  contents isn't, and a scan that's piped in has no file of its own.
- OUT is the report's file under any name too, even a hard link. That's refused with 3, unless the scan
  is refused first.
- With `--replace`, a link that leads nowhere gets its file made. A pipe, a device, a descriptor such as
  /dev/stdout or a file that the user may not write can't be replaced, but /dev/null discards the copy.
- A replaced OUT keeps its permissions. Any other hard link to it still has the old file.
- If two runs replace one OUT at once, the last to save wins, and each reports on its own copy. But a
  run that meets one without `--replace` in the middle of saving gives way, and exits with 3.
- If the disk fails just after the copy has taken OUT's place, the exit code is 3 though OUT is new.
