# fossilcheck

Inspects a scanned fossil's triangle surface for holes, inside-out patches, crossing faces and loose
fragments. It groups nearby defects into places, ranks those by area and gives their coordinates.

    $ stet build -o tmp/fossilcheck
    $ tmp/fossilcheck examples/chipped.obj
    NOT SOUND: 3 defects in 2 places
      1 hole, 1 inside-out patch, 1 loose fragment
      12 points, 14 faces, 4 open edges

    Places, largest first (radius 2.59808)

    1. At (15, 15, 30), area 900.852: 1 hole, 1 loose fragment
         hole            area 900       at (15, 15, 30)        points 5, 7, 8, 6
         loose fragment  area 0.851769  at (15.2, 15.2, 31.2)  faces 11, 12, 13, 14

    2. At (10, 20, 0), area 450: 1 inside-out patch
         inside-out patch  area 450  at (10, 20, 0)  face 1

    Piece     Faces      Area  Center              Volume
    bone         10      4500  (15, 15, 15)        none (not closed)
    fragment      4  0.851769  (15.3, 15.3, 31.3)  0.036

The input is a Wavefront OBJ file, or `-` for standard input. `v X Y Z` is a point, and `f A B C` is
a triangle of points, counted from 1 and counterclockwise from outside. The report uses the file's
units, and counts its points and faces from 1.

| Option | Effect |
|-|-|
| `--radius N` | How far a place reaches. The default is 5% of the diagonal of the bone's box. |
| `--weld` | Treats points with exactly the same coordinates as one, as a file converted from STL needs. |
| `--all` | Lists every place, defect and piece, and not just the largest. |
| `--json` | Prints everything as JSON, including each hole's rim in order and each patch's faces. |

It exits with 0 if the surface is sound, 1 if it has defects, 2 if the file or an option can't be
read, and 3 if the report can't be written.

## What it reports
| Defect | Meaning |
|-|-|
| hole | A loop of open edges. An edge is open when one triangle uses it. |
| inside-out patch | Adjoining faces that face into the bone. |
| crossing | Faces that meet anywhere but at a corner or an edge that both have. |
| loose fragment | A piece that shares no edge with the bone. A sealed cavity's wall isn't one. |
| open flap edge | An open edge that isn't part of a hole's rim. |
| branching edge | An edge that three or more triangles use. |
| twisted edge | An edge whose faces still clash once the patches are turned over, as on a Möbius strip. |
| face with no area | Its corners are on one line, or it names a point twice. |
| doubled point | Points in use that have exactly the same coordinates. |

### Which side is the inside
A piece that lacks up to a tenth of its surface has an inside, however long, thin or curved it is.
NOTES.md has the exception: a sponge-like bone that has lost much of its outer skin.

What's missing can't be seen, so the limit is set by how *enclosed* a piece is: how much of the view
from the hollow side of its faces the piece itself fills, on average. That's 100% if it's closed, 80%
for a cube with no lid, 64% for a hemisphere, 45% for three sides of a cube around a corner, and 0%
if it's flat. A piece has an inside if it's over 55% enclosed. Over 10% is enough if its holes add up
to no more than an eighth of its area.

On a piece that's more open than that, the way that most of its area faces is taken as right.

### Speed
On four cores, a million faces take about 2 seconds and 320 MB, and ten million about 22 seconds and
3 GB. An inside-out bone with holes takes about half as long again. Time grows with the square of the
number of faces that meet at one point: a cone with 5,000 sides takes half a minute.

## What's proved, and what's tested
These are proved for any triangles, whenever the check runs to its end:
- An edge is called open exactly when one triangle uses it.
- Only a rim is called a hole, and every edge of a rim is open. So a tunnel's complete wall, whose
  edges each have two triangles, is never part of a hole.
- A piece has a volume exactly when it's closed and consistently oriented.
- Every defect that's found is put in exactly one place.

The rest is only tested:
- Reading the file, welding, and copying the findings into the printed report.
- That every hole is found and its rim is one loop, and how the surface is split into pieces.
- Which patches are inside-out, and which pieces are cavities or fragments. The tests draw blades,
  ribs, skull caps, rings and scrolls with up to a tenth missing, and expect exactly the faces that
  they turned over. How enclosed a piece is comes from a sample of up to 128 spots on it, so one
  that's near a limit may fall on either side.
- Crossings. They're decided with no tolerance or rounding, once the coordinates have been read as
  64-bit floats, and the tests compare them with a different method.
- The values of areas, volumes and coordinates, how far a place reaches, and the ranking.

test/large_scan.py plants 4,000 defects among a million faces, and expects as many of each kind. It
also turns a thin ring of that size inside-out, and riddles it with holes.
Indexes and overflow are checked at run time where they aren't proved.
