# Reviews
Bugs 1, 2, 4 and 5 below have since been fixed, and mending now keeps a fossil that has more faces than
the piece that's called the bone. Bugs 3 and 6 are open.

## 2027-01-08, of 511a1c3
I found three bugs. Nothing went wrong in these:
- `--replace` through links, loops, odd names, streams and redirects, with six runs at once, with a kill
  before the sync or the rename, and with a limit on the file's size.
- Files with a byte-order mark, CR LF, Latin-1, negative corners, and comments that look like faces.
  A file joined to itself, a bone listed twice, and the tool piped into itself.
- 2,500 random solids and heaps of triangles, with holes and turned faces. None caused a panic, and each
  report after mending matched a check of OUT.
- Scans of 480,000 to 1.2 million faces: tilted, noisy, far from the origin, 30% missing, with 64,000
  cavities, or with 1,000 missed points. The slowest took 16 seconds.

This script writes the inputs for bugs 1 and 2:

```python
from math import cos, pi, sin

def ball(steps, rings, r, z=0, inward=False):  # Faces go pole to pole, a meridian at a time.
    points = [(0, 0, z - r), (0, 0, z + r)] + [
        (r * sin(t) * cos(p), r * sin(t) * sin(p), z - r * cos(t))
        for p in (2 * pi * i / steps for i in range(steps))
        for t in (pi * k / rings for k in range(1, rings))]
    def at(i, k): return 0 if k == 0 else 1 if k == rings else 1 + i % steps * (rings - 1) + k
    faces = [f for i in range(steps) for k in range(rings)
             for f in [(at(i, k), at(i + 1, k), at(i + 1, k + 1)),
                       (at(i, k), at(i + 1, k + 1), at(i, k + 1))] if len(set(f)) == 3]
    return points, [f[::-1] if inward else f for f in faces]

def save(name, *balls):
    with open(name, "w") as out:
        for points, faces in balls:
            for p in points: print("v %.6f %.6f %.6f" % p, file=out)
            for f in faces: print("f", *(i - len(points) for i in f), file=out)

save("low.obj", ball(40, 20, 50), ball(40, 20, 40, z=-11, inward=True))
save("high.obj", ball(40, 20, 50), ball(40, 20, 40, z=11, inward=True))
save("pores.obj", ball(40, 20, 50), ball(40, 20, 1, 0, True), ball(40, 20, 1, 1.5, True))
for steps in (499, 500, 1000): save(f"ball{steps}.obj", ball(steps, 100, 50))
save("chip.obj", ball(500, 300, 50), ball(16, 8, 7, z=80))
```

### Bug 1. A cavity that crosses another wall can get right faces called inside-out, and mending acts on it
**Input.** low.obj is a ball of radius 50 with a cavity of radius 40, which breaks through the skin by 1
at the bottom. Nine tenths of the cavity's wall is in the bone, and every face faces the right way.

**Right answer.** One crossing, with the outer ball as the bone, and nothing for `--mend` to turn
(rule 8). That's what high.obj gets, whose cavity breaks through at the top.

**What it did.** It calls all 3,040 faces inside-out, the cavity the bone (volume 265338), and the skin a
cavity. `--mend` turns every face, so OUT is the whole fossil inside-out, and its report lists only the
crossing. On a similar scan, the answer changed with just the order of the cavity's faces.

**It loses data too.** pores.obj has two small cavities that overlap by a quarter of their width, and
should get one crossing and keep both ("Cavities always stay"). The second is called inside-out and a
loose fragment. `--mend` drops it as a speck, and says SOUND, with exit code 0.

### Bug 2. A smooth scan in 500 or 1,000 strips gets thousands of spikes, or loses its place as the bone
**Input.** ball500.obj is a flawless ball, listed a meridian at a time, as a turntable with 500 steps
would give it.

**Right answer.** SOUND, as ball499.obj is. Every point is as far from the middle as every other, so none
is a spike by README.md's rule. NOTES.md allows a sample of 500 faces, but no owner would want this of it.

**What it did.** "NOT SOUND: 38,401 defects in 1,261 places", all spikes, with the volume marked
unreliable. The default limit for mending is 3.7 in place of 31.4. ball1000.obj gets 76,861 spikes, and a
straight rod in 500 strips gets 27,001.

**It also picks the wrong bone.** chip.obj is such a ball, of area 31415, beside a chip of area 596. The
bone is the piece with the most area, but the chip is called the bone, and the ball a loose fragment. No
spike is reported, so nothing hints at why.

### Bug 3 (minor). Mending the hidden file that a killed run left deletes that file
**Input.** Kill `fossilcheck scan.obj --mend q` as it syncs, which leaves `.q.HEX.saving~`. Then run
`fossilcheck .q.HEX.saving~ --mend q` to rescue it.

**Right answer.** That file is now the scan, so it stays (rule 13).

**What it did.** It wrote q and deleted the scan, without `--replace` and without a word.

### Known gaps, for the owner to decide
Each of these follows from a gap or a rule in README.md or NOTES.md. I tried them, and each could hurt a
user. The first five end with SOUND and exit code 0, at the default limit.
- **Mending can drop the whole fossil.** A ball 7 across, above a turntable 300 across, is a speck, and OUT
  holds only the turntable. README.md warns that it's called a fragment, but not that it may be dropped.
- **Mending drops bone that holes cut off.** A horn that had lost a ring of 22 faces lost its top 6 units,
  and the stump got a lid. "Where mending can go wrong" doesn't list islands. A cap on a seam whose sides
  are 0.000001 apart is dropped too, even with `--weld`.
- **Mending plugs a canal** if one ring of its wall is missing. Both rims get lids.
- **Mending drops a small cavity** if only the skin was inside-out. A large one is turned into a solid.
- **A fossil scanned inside a dome** that faces it is taken for a cavity, and mending turns it inside-out.
- **`cat scan.obj | fossilcheck - --mend scan.obj --replace` replaces the scan,** dropped faces and all.
- **These are called sound:** a file cut short among a second object's points, one with a face joined to
  an `o` line, and a 6 mm cube with a corner at z = 100, whose volume is then 1344 in place of 216.

## 2027-01-08, second review, of b3dce84
I looked where the first review didn't, and found three more bugs, numbered on from its three. Nothing
went wrong in these:
- Porous bones like a CT scanner's, from 400 random seeds. I mirrored them, turned a fifth of their faces,
  cut 8% away at random or in one hole, and mended a 2% loss, and compared each with the known answer.
- 1,200 voxel solids full of branching edges, facing the right way. 400 ragged flat holes, tilted, scaled,
  moved far off and shuffled, all got lids and the right volume.
- 5,000 meshes with coordinates from 5e-324 to 1e60, checked and mended. None caused a panic.
- Odd options, a closed or full standard output, a 255-byte name for OUT, SIGINT, SIGTERM and SIGHUP
  while mending, and a scan that's deleted during the run.
- Scans of 250,000 to 920,000 faces: sheared, made of voxels, or with a second scan through every hole.
  The slowest took 15 seconds.

This script writes the inputs. It needs `ball` and `save` from the one above.

```python
def cap(r, above):  # The part of a ball that's above a height.
    points, faces = ball(60, 30, r)
    return points, [f for f in faces if all(points[i][2] > above for i in f)]

bone = ball(40, 20, 50), ball(16, 8, 1, 46, True), ball(16, 8, 5, 38, True)
save("plain.obj", *bone)
save("patch.obj", *bone, cap(51, 25))
save("whole.obj", ball(40, 20, 50))
text = open("whole.obj").read()
for name, z in ("qnan", "1.#QNAN0"), ("nan", "nan"):
    open(f"{name}.obj", "w").write(text.replace(" 50.000000\n", f" {z}\n", 1))
save("grain.obj", ball(40, 20, 50), ball(16, 8, 1.5, 70), ball(16, 8, 1, 70, True))
```

### Bug 4. A stray patch outside the bone gets its cavities called fragments, and mending destroys them
**Input.** plain.obj is a sound bone with two cavities. patch.obj adds an open patch that floats 1 above
a quarter of the skin, as an unmerged second pass or a wrapping would. Unlike in bug 1, nothing crosses or
touches, and the bone is closed.

**Right answer.** One loose fragment and its outline, with both cavities kept. NOTES.md says "A shell
inside the bone is a cavity if it faces its own interior", and rule 8 leaves no face to call inside-out.

**What it did.** It calls each cavity an inside-out patch and a loose fragment. `--mend` drops the small
one as a speck, and turns the large one into a solid. It's the same if the patch faces the other way.
A patch over a fifteenth of the skin did it to a cavity 2 below the skin, and one over more than half did
it to a cavity at the bone's middle. A closed fragment that overlaps the bone did it to a cavity within both.

### Bug 5. A z that isn't a number is read as 1 or -1 if it's in Windows' spelling, and the scan is SOUND
**Input.** qnan.obj has the line `v 0.000000 0.000000 1.#QNAN0`. Programs built with Microsoft's C library
from before 2015 print a failed measurement that way, or as `-1.#IND00` or `1.#INF00`.

**Right answer.** The line is refused, with exit code 2, as nan.obj's is. The point has no z, and a file
that can't be read in full is never called sound (rule 7).

**What it did.** SOUND, with exit code 0, for all three spellings. The point is put at z = 1 or -1, which
makes a pit 49 or 51 deep, and the volume is 515112 or 514984 with no warning, in place of 518238. `--mend`
copies the line into OUT and says SOUND too. On a cube of side 30, one such corner gave 18300 for 27000.

### Bug 6 (minor). Mending turns the hollow of a speck into a new solid speck
**Input.** grain.obj is a bone beside a loose grain of area 27, under the default limit of 31. The grain has
a pore, which the report lists as a cavity. Every face faces the right way.

**Right answer.** No face is turned, and OUT has no solid where the scan had air. Most likely the pore
should go with its grain, which leaves OUT sound.

**What it did.** "1 speck dropped, 224 faces turned". OUT has the pore as a solid grain, and is NOT SOUND
for that loose fragment, though its area of 12 is under the limit. It takes a second mending to drop it.

### More known gaps, for the owner to decide
These follow from rules in README.md or NOTES.md too. The first three end with SOUND, at the default limit.
- **A speck with missed points can become the bone, and mending then drops the whole fossil.** If two of a
  four-faced speck's points are at z = 1e9 or 3.4e38, neither is a spike's tip. Beside a ball of radius
  50, OUT had just the speck's 4 faces.
- **If faces face either way at random, mending drops about half of the small cavities.** It dropped 58
  of 121. Any cavity with most of its wall turned is taken for a fragment.
- **Mending seals a pit whose lip is missing.** The skin and the pit each get a lid, so OUT has a cavity
  where the fossil has an open pit.
- **Small parts between branching edges are never called inside-out.** In a mirrored voxel scan of 566,112
  faces, 2,012 weren't listed or turned, though rule 8 asks for all.
- **Many blocked holes make mending slower than README.md says.** With pins through some 450 holes of 40
  points, it took 10 seconds, which is 17 times as long as checking, and not up to four times.
