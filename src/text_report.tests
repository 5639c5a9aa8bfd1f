import vectors { vec3 }
import ./samples

test "a damaged bone's report" {
  var bone = samples.without(samples.cube(30.0), [2, 3])
  samples.flip(edit bone, 0)
  mesh = samples.together([bone, samples.cube(0.3, vec3(15.0, 15.0, 31.0))])
  expect write(report.on(mesh), false) == """
    NOT SOUND: 3 defects in 2 places
      1 hole, 1 inside-out patch, 1 loose fragment
      16 points, 22 faces, 4 open edges

    Places, largest first (radius 2.59808)

    1. At (15, 15, 30), area 900.54: 1 hole, 1 loose fragment
         hole            area 900   at (15, 15, 30)      points 5, 7, 8, 6
         loose fragment  area 0.54  at (15.1, 15.2, 31)  faces 11, 12, 13, 14 and 8 more

    2. At (10, 20, 0), area 450: 1 inside-out patch
         inside-out patch  area 450  at (10, 20, 0)  face 1

    Piece     Faces  Area  Center                 Volume
    bone         10  4500  (15, 15, 15)           none (not closed)
    fragment     12  0.54  (15.15, 15.15, 31.15)  0.027

    """
}

test "a brief report says what it leaves out, and a full one leaves out nothing" {
  mesh = samples.together(List.filled_by(23, i => samples.cube(1.0, vec3(F64(3 * i), 0.0, 0.0))))
  (spread, gathered) = (report.on(mesh), report.on(mesh, 100.0))
  expect write(spread, false).contains("\n... and 2 more places (see --all)\n")
  expect write(spread, false).ends_with("\n... and 13 more pieces (see --all)\n")
  expect write(gathered, false).contains(" ... and 19 more defects (see --all)\n")

  full = write(each(spread, gathered), true)
  expect full.count("  loose fragment  ") == 22 and full.count("\nfragment") == 22
  expect not full.contains("--all")
}

test "a volume that's missing or doubtful comes with the reason" {
  var mesh = samples.together([samples.cube(3.0), samples.cube(2.0, vec3(2.0, 2.0, 2.0))])
  samples.flip(edit mesh, 0)
  expect report.on(mesh).pieces.map(volume)
    == ["none (not consistently oriented)", "8 (unreliable: faces cross)"]
}

test "a spike makes a volume doubtful, but crossing faces are the reason that's given first" {
  var cube = samples.cube(3.0)
  cube.points[7].z = 3003.0
  expect volume(report.on(cube).pieces[0]).ends_with(" (unreliable: spike)")

  crossed = report.on(samples.together([cube, samples.cube(1.0, vec3(-0.5, -0.5, -0.5))])).pieces[0]
  expect crossed.has_spikes and volume(crossed).ends_with(" (unreliable: faces cross)")
}

test "coordinates keep their detail for a tiny bone, and for one that's far from the origin" {
  expect fixed(0.000123456, decimals_for(0.002)) == "0.00012346"
  expect fixed(4500000.12345, decimals_for(300.0)) == "4500000.123"
  expect fixed(-0.00001, decimals_for(300.0)) == "0"
  expect fixed(1200000.0, decimals_for(3e6)) == "1200000"
}

test "a small radius keeps the coordinates fine, even if a spike makes the bone huge" {
  var mesh = samples.without(samples.cube(0.5), [2, 3])
  mesh.points[0] = vec3(-1e9, -1e9, -1e9)
  expect write(report.on(mesh, 0.1), false).contains("At (0.25, 0.25, 0.5), area 0.25: 1 hole")
}

test "doubled points come with advice to weld" {
  mesh = samples.together([samples.cube(2.0), samples.cube(1.0, vec3(2.0, 2.0, 2.0))])
  expect write(report.on(mesh), false).contains("Try --weld")
}

test "a radius of 0 leaves the coordinates as fine as the bone's size calls for" {
  mesh = samples.without(samples.cube(1.0), [0])
  expect write(report.on(mesh, 0.0), false).contains("At (0.33333, 0.66667, 0), area 0.5: 1 hole")
}

test "counts are given for each kind, and large ones have commas" {
  var ring = samples.without(samples.torus(32, 16), [0, 100, 200])
  for index in [300, 400] { samples.flip(edit ring, index) }
  text = write(report.on(ring, 100.0), false)
  expect text.lines()[..3] == [
    "NOT SOUND: 5 defects in 1 place",
    "  3 holes, 2 inside-out patches",
    "  512 points, 1,021 faces, 9 open edges",
  ]
  expect text.contains("\nbone   1,021  ")
}

test "a point that the scanner missed doesn't put every hole in one place at (0, 0, 0)" {
  var mesh = samples.without(samples.cube(0.06), [0, 2])
  mesh.points[1] = vec3(3.4e38, -3.4e38, -3.4e38)
  text = write(report.on(mesh), false)
  expect text.starts_with("NOT SOUND: 3 defects in 3 places\n  2 holes, 1 spike\n")
  expect text.contains("At (0.04, 0.02, 0.06), area 0.0018: 1 hole")
}

test "coordinates are as fine with a spike as without, whatever the radius" {
  var mesh = samples.without(samples.cube(0.06), [2])
  mesh.points[1] = vec3(1.0, -1.0, -1.0) * 10.0.powi(each(1..60))
  text = write(report.on(mesh, each(none, some(0.0), some(1e30))), false)
  expect text.lines().any(line => {
    line.words().list().join(" ") == "hole area 0.0018 at (0.04, 0.02, 0.06) points 5, 6, 8"
  })
}
