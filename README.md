# fossilcheck

A scanned fossil needs a sound surface before its file is lent out for printing or measurement.
fossilcheck inspects that surface for holes, inside-out patches, crossing faces, spikes and loose
fragments. It groups nearby defects into places that a technician can visit, and lists the largest first.
It can also write a copy with the routine faults mended. Read the [limits](#limits) before you lend one.

## Checking a scan
Build the tool in this folder, and give it a Wavefront OBJ file, or `-` for standard input.

    $ stet build -o tmp/fossilcheck
    $ tmp/fossilcheck examples/chipped.obj
    NOT SOUND: 3 defects in 2 places
      1 hole, 1 inside-out patch, 1 loose fragment
      12 points, 14 faces, 4 open edges

    Places, largest first (radius 2.59808)

    1. At (15, 15, 30), area 900.852: 1 hole, 1 loose fragment
         hole            area 900       at (15, 15, 30)        points 5, 7, 8, 6
         loose fragment  area 0.851769  at (15.2, 15.2, 31.2)  faces 11, 12, 13, 14

    2. At (10, 20, 0), area 450: 1 inside-out patch
         inside-out patch  area 450  at (10, 20, 0)  face 1

    Piece     Faces      Area  Center              Volume
    bone         10      4500  (15, 15, 15)        none (not closed)
    fragment      4  0.851769  (15.3, 15.3, 31.3)  0.036

In the file, `v X Y Z` is a point, and `f A B C` is a triangle of points, counterclockwise from outside.
The report uses the file's units, and counts its points and faces from 1.

A *piece* is a set of faces that are joined through edges. The wall of a sealed hollow is a *cavity*, which
is no defect. Of the other pieces, the one with the most area is the *bone*, and the rest are loose
fragments. A piece gets a volume only if it's closed and consistently oriented.

| Defect | Meaning |
|-|-|
| hole | A loop of open edges. An edge is open when just one triangle uses it. |
| inside-out patch | Adjoining faces that face into the bone. |
| crossing | Faces that meet anywhere but at a corner or an edge that both have. A face that's listed again is a *copy*, and crosses the first. |
| loose fragment | A piece that's neither the bone nor a cavity. |
| spike | A point of the bone or a cavity that's over 20 times as far from its piece's middle as two thirds of the piece's corners are. |
| open flap edge | An open edge that closes no loop. |
| branching edge | An edge that three or more triangles use. |
| twisted edge | An edge whose faces still clash once the patches are turned over, as on a Möbius strip. |
| face with no area | A face whose corners are on one line, or that names a point twice. |
| doubled point | Points in use that have exactly the same coordinates. |

| Option | Effect |
|-|-|
| `--weld` | Treats points with exactly the same coordinates as one, as a file converted from STL needs. |
| `--radius N` | Sets how far a place reaches. The default is 5% of the diagonal of the bone's box. |
| `--all` | Lists every place, defect and piece, and not just the largest. |
| `--json` | Prints everything as JSON, including each hole's rim in order and each patch's faces. |

The exit code is 0 if the surface is sound, and 1 if it has defects. It's 2 if the scan or an option is
refused, and 3 if the report or the mended copy can't be written.

## Mending a scan
`--mend OUT` writes a mended copy to the new file OUT. The report and the exit code are then those of OUT.

    $ tmp/fossilcheck examples/chipped.obj --mend tmp/whole.obj --up-to 900
    Mended up to area 900
      0 spare faces dropped, 1 speck dropped, 1 face turned, 1 hole filled (area 900)

    SOUND: no defects
      8 points, 12 faces, 0 open edges

    Piece  Faces  Area  Center        Volume
    bone      12  5400  (15, 15, 15)  27000

`--up-to AREA` is the largest speck or hole to mend, and the default is a thousandth of the bone's area.
After any welding, mending takes four steps in order, and leaves all other defects alone.
1. It drops *spare faces*, which are copies and faces that name a point twice.
2. It drops *specks*, which are loose fragments of up to that area that have no more faces than the bone.
   Whatever the report calls a cavity stays.
3. It turns inside-out faces over.
4. It gives each hole of up to that area a *lid* of triangles, unless the lid would make a defect.

OUT keeps the scan's other lines, such as colors and materials. Lids come last, after a line `g filled`,
so that a borrower can tell invented surface from bone.

If two open edges lie in the same place, as they do in a file from STL, the scan has an *unjoined seam*.
Bone that it cuts off would pass for a speck, so mending refuses the scan unless you add `--weld`.

To try again with the same OUT, add `--replace`. It never replaces the scan's own file or the one that the
report goes to, and OUT is only ever the whole old file or the whole new copy.

    $ tmp/fossilcheck examples/chipped.obj --mend tmp/whole.obj --up-to 1000 --replace

## Limits
### Where a report can mislead
- **A turntable** that has more area than the fossil is called the bone, and the fossil a loose fragment.
- **A dome** that faces the fossil and surrounds about half of it or more gets it called a cavity. Mending
  then turns it inside-out, and may drop its own cavities. The same goes for a mirrored fossil in a dome
  that faces away, and for several patches that surround three quarters of it. Cut the dome away first.
- **Cavities** are called loose fragments if only the skin was turned over. Turn the skin back and check
  again before you delete any.
- **An island** of bone that holes have cut off is called a loose fragment, or a cavity if it's deeply
  hollow.
- **A piece may be taken as inside or outside the bone** if it's at the mouth of a hole, or if it crosses a
  wall and 45% to 55% of it is inside.
- **A piece that lacks over a tenth of its surface** may be too open to have an inside, and the way that
  most of its area faces is then taken as right. A close call may go either way. A sponge or a tight
  scroll that has lost much of its outer skin may seem too open too, or be judged the wrong way round.
- **Small parts between branching edges** are never called inside-out.
- **Shorter spikes** aren't found, though they change the volume, so a 6 mm cube with one corner at z = 100
  is sound. A real spine that's drawn with a few very long faces is called a spike.
- **The order of the faces** decides between equal areas, and whether holes that touch all around a shaft
  are many small ones or two large ones. A face that's listed both ways round faces as its first listing
  does, which can decide whether its piece is a cavity, and so has its spikes reported.
- **A scan from STL** has one triangle as its bone without `--weld`, so the default radius is tiny.
- **A file that's cut short** is called sound if what's left is, and a face that a lost line break has
  joined to a name or a comment isn't read. Compare the counts of points and faces with the scanner's.
- **Faces under about 1e-80 across** have an area of 0, so their defects aren't ranked. An open bone under
  about 1e-100 across has no inside.

### Where mending can go wrong
- **It can drop the fossil** as a speck, if its turntable is the bone and has at least as many faces. Cut
  the turntable away first.
- **It drops small parts that are cut off** by holes, or by a seam whose sides differ even slightly. Such a
  seam isn't seen, and `--weld` doesn't join it.
- **It drops small cavities that are taken for fragments.** That happens where only the skin was turned
  over, and to about half of them where faces face either way at random.
- **The hollow of a dropped speck** becomes a solid speck.
- **It closes some real openings.** It fills a small one that the scanner couldn't see into, plugs a canal
  that lacks a ring of its wall, and seals a pit that lacks its lip.
- **A piece that's too open to have an inside** isn't turned. If a lid closes it, the report may then call
  it inside-out, and mending OUT turns it.
- **A lid** adds no points, so it's flatter than the bone was. A rim of over 500 points gets none. On a long
  rim that isn't flat only a few are tried, so a hole may stay open that could be closed by hand.

### Where a file can be lost
- The tool can't see where a pipe's contents came from, so
  `cat scan.obj | tmp/fossilcheck - --mend scan.obj --replace` does replace the scan.
- `--mend out.obj --replace > out.obj` is refused, but the shell has already emptied the file by then.
- A run that's killed as it saves may leave a hidden file beside OUT. Mending that file to the same OUT
  deletes it, so copy it first.

### Time and space
On four cores, a million faces take about 2 seconds and 320 MB, and ten million about 22 seconds and 3 GB.
Listing faces again adds about a fifth, an inside-out bone with holes takes half as long again, and a
closed one with a wildly distant point up to twice as long.

Long faces are slow. Time grows with the square of the number that meet at one point, so a cone with 5,000
sides takes 10 seconds, and one with 20,000 takes 2.5 minutes. Among a million faces, 1,000 spikes take
2 minutes.

Mending usually takes up to four times as long as checking, and a fifth more memory. A rim of 500 points
adds a second or two. With hundreds of holes that have something in the lid's way, it takes far more than
four times as long. `--replace` needs room on the disk for both the old file and the new.

## What's proved
`stet prove` checks these for every input, whenever a run reaches its end. The proofs rely on the claims of
Stet's own libraries, and indexes and overflow are checked at run time where they aren't proved.

These hold of the full report, which `--json` prints. The text shows only part of it, even with `--all`.
- An edge is counted as open exactly when one triangle uses it. Each is shown just once, in a hole's rim or
  as a flap edge, and a flap edge is always open.
- A hole's rim is a loop that passes no point twice. Each of its edges is open, or would be without any
  copies, so no hole runs along a tunnel's complete wall.
- Each triangle is in one piece, with all that are joined to it through edges and no others. Each piece is
  listed once, with its number of faces, and has a volume exactly when it's closed and consistently oriented.
- Every defect that's found is in exactly one place. A place is at its largest defect, and the others are
  within the radius of that. Places with more area come first, and in a tie those with more defects.
- A scan is called sound exactly when no defect is found. It's never sound if it has an open or branching
  edge, two neighbors that face opposite ways, a face that names a point twice, or a spike's tip that was
  found on any piece.

These hold of what the check finds, though how the report lists them is only tested.
- The holes have the same rims, in the same order, as they would without any copies.
- Once the inside-out patches are turned over, the two faces on an edge face the same way, and so do their
  copies, unless the edge is listed as twisted. They may both face into the bone.

These hold of mending, before the mended surface is written as lines.
- Mending refuses exactly the scans that have an unjoined seam.
- No point moves, and no triangle is added but the lids'.
- Each triangle stays, either way round, unless it's a copy or in a speck. That goes by what the pieces are
  called, so a speck may be real bone or a cavity. But a piece with more faces than any other always stays.
- A lid's corners are on the rim of a hole that has at most 500 points, and no more area than `--up-to`.
- None of a lid's edges is open, branching or twisted. That's checked of each lid before it's used.

These hold of the command.
- There's no report if a read fails or a line is refused. That a refused line also stops `--mend` is only
  tested. A seam that stops mending means no report, no file and an exit code of 2.
- What's printed is made from the report on the scan, or with `--mend`, on the very bytes that were saved,
  unless OUT is /dev/null. Without `--mend` or `--json`, it begins with the verdict.
- Once the options are accepted, the exit code is 0 exactly when a sound report was written, and 1 exactly
  when an unsound one was. If saving fails, it's 3, and there's no report.
- At most one file is saved, only with `--mend`, and none if the exit code is 2. No file is replaced without
  `--replace`. With it, only OUT is, and only once the system has said that it isn't the scan's file, or an
  ordinary file that the report would go to.

## What's only tested
`stet test --scripts` tests the rest on examples and generated bones, and runs scans of a million faces
through the built tool.
- **Reading** is tested, including what each line means, which are refused, welding, and passing the
  triangles and the options on. The proofs begin with the triangles.
- **Which side is the outside** is tested on thin, curved, holed and mirrored bones. So is which piece is
  the bone, a cavity or a fragment, with pieces that nest, cross a wall or float outside.
- **Crossings** are decided with no rounding once the coordinates are read, and compared with another
  method. Spikes, doubled points, faces with no area and the numbers that a defect names are compared with a
  plain search.
- **The choices in a report** are tested: that a loop of open edges is called a hole, which loop it is, that
  an edge is called twisted only if it has to be, and that a place takes in all that it could.
- **The values** of areas, volumes, coordinates and defaults are tested. So the ranking is proved for the
  areas that the report gives, but not that they're right.
- **That mending does its job** is tested: spare faces and specks go, the right faces turn, holes get lids,
  and `--weld` leaves no seam. Each lid is checked for crossings and faces with no area before it's used.
- **Saving** is tested, including that OUT's lines hold the mended surface and read back as a file would,
  that OUT is whole after a kill, a power cut or a failing disk, and that `--replace` works through links
  and knows the scan's file and the report's by any name.
- **The output** is tested for its wording, its counts, the form of the JSON, and the order of the pieces
  and of a place's defects.

NOTES.md has the finer rules.
