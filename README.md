# fossilcheck

Inspects a scanned fossil's triangle surface for holes, inside-out patches, crossing faces, spikes
and loose fragments. It groups nearby defects into places, ranks those by area and gives their
coordinates. It can also write a copy with the routine faults mended.

    $ stet build -o tmp/fossilcheck
    $ tmp/fossilcheck examples/chipped.obj
    NOT SOUND: 3 defects in 2 places
      1 hole, 1 inside-out patch, 1 loose fragment
      12 points, 14 faces, 4 open edges

    Places, largest first (radius 2.59808)

    1. At (15, 15, 30), area 900.852: 1 hole, 1 loose fragment
         hole            area 900       at (15, 15, 30)        points 5, 7, 8, 6
         loose fragment  area 0.851769  at (15.2, 15.2, 31.2)  faces 11, 12, 13, 14

    2. At (10, 20, 0), area 450: 1 inside-out patch
         inside-out patch  area 450  at (10, 20, 0)  face 1

    Piece     Faces      Area  Center              Volume
    bone         10      4500  (15, 15, 15)        none (not closed)
    fragment      4  0.851769  (15.3, 15.3, 31.3)  0.036

The input is a Wavefront OBJ file, or `-` for standard input. `v X Y Z` is a point, and `f A B C` is
a triangle of points, counted from 1 and counterclockwise from outside. The report uses the file's
units, and counts its points and faces from 1.

| Option | Effect |
|-|-|
| `--radius N` | How far a place reaches. The default is 5% of the diagonal of the bone's box, without spikes. |
| `--weld` | Treats points with exactly the same coordinates as one, as a file converted from STL needs. |
| `--all` | Lists every place, defect and piece, and not just the largest. |
| `--json` | Prints everything as JSON, including each hole's rim in order, each patch's faces, and each piece's `has_crossings` and `has_spikes`. |
| `--mend OUT` | Writes a mended copy to the new file OUT, and reports on that. |
| `--replace` | Lets the mended copy replace OUT if it exists, unless that's the scan or the report's file. It needs `--mend`. |
| `--up-to AREA` | The largest speck or hole that `--mend` deals with. The default is a thousandth of the bone's area, without its copies and spikes' faces. |

It exits with 0 if the surface is sound, 1 if it has defects, 2 if the file or an option can't be
read or mending needs `--weld`, and 3 if the report or the mended copy can't be written.

## What it reports
| Defect | Meaning |
|-|-|
| hole | A loop of edges that are open, or would be without any copies. An edge is open when one triangle uses it. |
| inside-out patch | Adjoining faces that face into the bone. |
| crossing | Faces that meet anywhere but at a corner or an edge that both have. |
| loose fragment | A piece that shares no edge with the bone. A sealed cavity's wall isn't one. |
| open flap edge | An open edge that closes no loop. |
| branching edge | An edge that three or more triangles use. |
| twisted edge | An edge whose faces still clash once the patches are turned over, as on a Möbius strip. |
| face with no area | Its corners are on one line, or it names a point twice. |
| doubled point | Points in use that have exactly the same coordinates. |
| spike | A point of the bone or of a cavity's wall that's over 20 times as far from its piece's middle as two thirds of the piece's corners are. |

A *copy* is a face with the same three points as an earlier one, in any order. It's reported as a
crossing with that face, and counts toward open and branching edges, areas and volumes.

Shorter spikes aren't found, though they change the volume: a 6 mm cube with one corner at z = 100 is
sound. And a real spine that's drawn with a few very long faces is reported as a spike.

The order of the faces doesn't decide which points are spikes, or which piece is the bone, except between
equal areas, as where just half of a shell is turned over. But a face that's listed both ways round faces
as its first listing does, which can decide whether its shell is a cavity, and so has its spikes reported.

### Which side is the inside
A piece that lacks up to a tenth of its surface has an inside, however long, thin or curved it is.
The exception is a sponge or a tight scroll that has lost much of its outer skin, which may seem too
open to judge, or be judged the wrong way round. Spikes, a face's copies and faces at a crossing have
no say in which side is the inside.

What's missing can't be seen, so the limit is set by how *enclosed* a piece is: how much of the view
from the hollow side of its faces the piece itself fills, on average. That's 100% if it's closed, 80%
for a cube with no lid, 64% for a hemisphere, 45% for three sides of a cube around a corner, and 0%
if it's flat. A piece has an inside if it's over 55% enclosed. Over 10% is enough if its holes add up
to no more than an eighth of its area.

On a piece that's more open than that, the way that most of its area faces is taken as right.

Where most of a piece is inside-out, as in a mirrored bone, every shell within it is taken as turned
over with it, so its cavities stay cavities. But if only the skin was turned, cavities are taken for
loose fragments. Turn the skin back and check again before you delete any.

A shell that crosses another lies where most of its area does, so a cavity that breaks through the skin
or into another cavity is just a crossing. The share comes from a sample, so one between 45% and 55% may
be taken either way. Each wall that it crosses is weighed by itself.

A loose fragment that's mostly outside the bone, open or closed, has no say in what's a cavity of the
bone. The limit is a dome that faces the fossil and surrounds about half of it or more. That looks like a
mirrored bone with a cavity, so the fossil is taken for the cavity, mending turns it inside-out, and its
own cavities may be dropped. So it is with a mirrored fossil in a dome that faces away from it, and
several patches count as a dome if they surround three quarters of it. Cut the dome away first.

### Where a report can mislead
- The bone is the piece with the most area. If a turntable in the scan has more, the fossil is called a
  loose fragment.
- An island of bone that holes have cut off is called a loose fragment, or a cavity if it's deeply
  hollow. A shell at the mouth of a hole may be taken as either in the bone or outside it.
- Holes that touch corner to corner all around a shaft may be listed as many small ones or as two large
  ones.
- A file that's cut short is called sound if what's left is. A face that a lost line break has joined
  to a name or a comment isn't read. Compare the counts of points and faces with the scanner's.
- Faces under about 1e-80 across have an area of 0, so their defects aren't ranked, and an open bone
  under about 1e-100 across has no inside.

## Mending
    $ tmp/fossilcheck examples/chipped.obj --mend tmp/whole.obj --up-to 900
    Mended up to area 900
      0 spare faces dropped, 1 speck dropped, 1 face turned, 1 hole filled (area 900)

    SOUND: no defects
      8 points, 12 faces, 0 open edges

    Piece  Faces  Area  Center        Volume
    bone      12  5400  (15, 15, 15)  27000

After any welding, each step works on what the one before left:
1. *Spare faces* are dropped: copies, and faces that name a point twice.
2. *Specks* are dropped: loose fragments whose area is at most the limit, and that have no more faces
   than the bone. Cavities always stay.
3. Inside-out faces are turned.
4. Each hole whose area is at most the limit gets a *lid* of triangles between its rim's points. It
   stays open if its rim has over 500 points, or if the lid would cross something, have a face with no
   area, or leave one of its edges open, branching or twisted.

A scan has an *unjoined seam* if, after step 1, two different open edges lie in the same place, as they
do in a file from STL or from a texturing tool. Bone that such a seam cuts off would pass for a speck,
so without `--weld` the scan is refused at any limit: there's a message, but no report and no file.

All other defects are left alone. The report and the exit code are those of OUT, with OUT's numbers for
points and faces. With `--json`, the report gains `mended`, an object of `up_to`, `spare_faces`,
`specks`, `turned_faces`, `filled_holes` and `filled_area`.

OUT has the scan's lines in their order, less the dropped faces and the points that no face then uses.
Only faces' lines change: they get their points' new numbers, and a turned face swaps its last two
corners, with their textures, and loses its normals. Lids come last, after a line `g filled`, so that a
borrower can tell invented surface from bone. If OUT can't be written, or exists and there's no
`--replace`, there's no report and no partial file, though a run that's killed as it saves may leave a
hidden one beside OUT.

### Trying again
    $ tmp/fossilcheck examples/chipped.obj --mend tmp/whole.obj --up-to 1000 --replace

With `--replace`, the copy takes the place of whatever OUT held. The copy, the report and the exit code
are the same as if OUT hadn't existed. If OUT is a symbolic link, the file that it leads to is replaced,
and the link stays. OUT is only ever the whole old file or the whole new copy, so the disk needs room
for both.

The old OUT stays, with a message and no report, if the scan is refused (exit code 2) or OUT can't be
replaced (3), as when it's a folder or the disk is full.

The scan's own file is never replaced, under any name, even if it's given as `- < scan.obj`. That exits
with 3 too. But the tool can't see where a pipe's contents came from, so
`cat scan.obj | fossilcheck - --mend scan.obj --replace` does replace it.

Nor is OUT replaced if it's the ordinary file that the report would go to, as in
`--mend out.obj --replace > out.obj`. That exits with 3, and nothing is written, though with `>` the
shell has already emptied the file.

### Where mending can go wrong
- **A fossil can be dropped if it has no more faces than its turntable.** The turntable is the bone if it
  has more area, and such a fossil is then a speck if its area is at most the limit. Cut the turntable
  away first.
- A small real opening that the scanner couldn't see into looks like a hole, and gets filled.
- A small cavity that's taken for a fragment gets dropped, as where only the skin was turned over.
- A seam whose two sides differ even slightly isn't seen, and `--weld` doesn't join it. So a small part
  that it cuts off is still a speck, and gets dropped.
- A piece that's too open to have an inside isn't turned. If a lid closes it, the report may then call
  it inside-out, and mending OUT turns it.
- A lid adds no points, so it's flatter than the bone was. On a long rim that isn't flat, only a few
  lids are tried, so a hole may stay open that could be closed by hand.

## Speed
On four cores, a million faces take about 2 seconds and 320 MB, and ten million about 22 seconds and
3 GB. An inside-out bone with holes takes about half as long again, and a closed one with a spike to a
wildly distant point up to twice as long. Listing faces again adds about a fifth.

Long faces are slow. Time grows with the square of the number that meet at one point: a cone with
5,000 sides takes 10 seconds, and one with 20,000 takes 2.5 minutes. Among a million faces, each spike
adds about a tenth of a second, so 1,000 missed points take 2 minutes.

Mending takes up to four times as long as checking, and about a fifth more memory. A rim of 500 points
adds up to a second, or about two if something is in its lid's way.

## What's proved, and what's tested
These are proved of the full report for any triangles, whenever the check runs to its end. The text shows
only part of that report, even with `--all`, and `--json` prints the whole.
- **Open edges.** An edge is counted as open exactly when one triangle uses it. Each is shown just
  once, in a hole's rim or as a flap edge, and a flap edge is always open.
- **Holes.** A hole's rim is a loop that passes no point twice. Each of its edges is open, or would be
  without any copies. So no hole runs along a tunnel's complete wall, whose edges each have two
  different triangles.
- **Pieces.** Each triangle is in one piece, along with all that are joined to it through edges and
  no others. Each piece is listed once, with its number of faces, and has a volume exactly when it's
  closed and consistently oriented.
- **Places.** Every defect that's found is in exactly one place. A place is at its largest defect,
  and the others' positions are within the radius of that. Places with more area come first, and in a
  tie those with more defects.
- **The verdict.** A scan is called sound exactly when no defect is found. It's never sound if it has
  an open or branching edge, two neighbors that face opposite ways, a face that names a point
  twice, or a piece on which a spike's tip was found.

These are proved of the command:
- **Reading.** There's no report if a read fails or a line is refused. That a refused line also stops
  `--mend` is only tested.
- **Printing.** What's printed is made from the report on the scan, or with `--mend`, on the very bytes
  that were saved, with or without `--replace`, unless OUT is /dev/null. Without `--mend` or `--json`, it
  begins with the verdict.
- **Exit codes.** Once the options are accepted, the exit code is 0 exactly when a sound report was
  written, and 1 exactly when an unsound one was. If saving fails, it's 3, and there's no report.
- **Files.** At most one file is saved, only with `--mend`, and none if the exit code is 2. Without
  `--replace`, no file is ever replaced. With it, only OUT is, and only once the system has said that
  it isn't the scan's file, or an ordinary file that the report would go to. That doesn't protect a scan
  that's piped in.
- **Seams.** Mending refuses exactly the scans that have an unjoined seam. The command then prints no
  report, makes no file and exits with 2.

Two more are proved of what the check finds, and only tested of how the report lists it:
- The holes have the same rims, in the same order, as those of the same triangles without their copies.
- Once the inside-out patches are turned over, the two faces on an edge face the same way, and so do
  their copies, unless the edge is listed as twisted. They may both face into the bone.

And these are proved of the mended surface, before it's written as lines:
- No point moves, and apart from lids, no new triangle is added.
- Each triangle stays, either way round, unless it's a copy or in a speck. That's any piece that's called
  a loose fragment, whose area is at most the limit, and that has no more faces than the piece that's
  called the bone. So a speck may be real bone or a cavity, but a piece with more faces than any other
  always stays.
- A lid's triangles have their corners on the rim of a hole that has at most 500 points, and whose
  area is at most the limit.
- Just one triangle runs each way along each edge of a lid, so none is open, branching or twisted.
  That's checked of each lid before it's used.

The proofs rely on the claims of Stet's own libraries. The rest is only tested:
- What each line of the file means, which lines are refused or ignored, welding, and passing the
  triangles and the options on. The proofs begin with the triangles that the check or mending is given.
- That open edges which form a loop are called a hole, and not flap edges, which loop it is where
  there's a choice, and that an edge is called twisted only if it has to be.
- Which side of a surface is its outside, and which piece is the bone, a cavity or a fragment. The
  tests draw blades, ribs, skull caps, rings and scrolls with up to a tenth missing, and expect
  exactly the faces that they turned over. How enclosed a piece is comes from a sample of up to 128
  spots on it, so one that's near a limit may fall on either side.
- Where a shell lies if it crosses a wall. The tests sink shells of many shapes through a skin or a
  cavity's wall, and compare the answer with the exact share of their area.
- That fragments outside the bone have no say. The tests put patches, wrappings and overlapping balls
  over a bone, and expect every shell in it to keep its role.
- That shells turn over with a mirrored bone. The tests mirror sound scans, and nest shells four deep.
- Which points are spikes' tips, and which pieces are marked for them. The tests misplace points on
  bones, cavities and fragments, and expect exactly those on the first two. They also compare the tips
  with a plain version of the rule, and shuffle the faces.
- Crossings. They're decided with no tolerance or rounding, once the coordinates have been read as
  64-bit floats, and the tests compare them with a different method.
- Finding doubled points and faces whose corners are on one line, and which points or faces a defect
  names, unless it's a hole or a flap edge. The tests compare those with a plain search.
- The values of areas, volumes and coordinates, and of the default radius. So the ranking is proved
  for the areas that the report gives, and not that they're right. A volume is worked out in whole
  numbers wherever rounding could spoil it.
- That a place takes in all that it could, and the order of the pieces and of a place's other defects.
- That a lid crosses nothing and has no face without area. Each is checked before it's used, and the
  tests inspect the whole surface again.
- That spare faces and specks do go, that the right faces are turned, and that holes do get lids,
  including flat ones that are concave or have points in line. The same goes for the default limit and
  the counts.
- That `--weld` leaves no unjoined seam, and the words of the refusal. The tests cut sound bones into
  patches, single faces and slits, and expect any copy to have just the bone's faces.
- That OUT's lines hold the mended surface and keep the rest of the scan, and that a file in memory is
  read as one on disk is.
- That `--replace` does replace OUT, and leaves a link in place.
- That OUT is always whole. The tests try a kill, a power cut and a failing disk at each step of a save.
- That the scan's own file and the report's are recognized through links, other spellings and redirects.
- The rest of the printed text, and the form of the JSON.

test/large_scan.py plants 4,000 defects among a million faces, and expects as many of each kind. It
also turns a thin ring of that size inside-out, and riddles it with holes. test/large_spike.py pulls a
spike out of a closed one, test/large_mirror.py mirrors a damaged one and repeats its faces, and
test/even_speed.py times scans that are awkward for floats. test/large_mend.py mends the damaged one
over an old file, and bones of 30,000 faces that have lost 2% of them. test/large_seam.py gives a million
faces their own points, and mends them with and without `--weld`. test/large_nest.py lists a million
faces in 1,000 strips and then shuffled, with cavities that cross and a stray patch. Indexes and overflow
are checked at run time where they aren't proved.
