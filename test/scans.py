"""What the scripts share: making large scans, running $PROGRAM on them, and reading its report.

A mesh is a list of points and a list of faces, whose corners are indexes into the first list.
"""
import collections
import json
import math
import os
import subprocess

AROUND, ACROSS = 1250, 400  # The large ring's cells, of two faces each.
SPACING = 10  # Defects are this many cells apart, so that they don't run together.
MISSED = 3.4e38  # Some scanners write the largest float for a point that they missed.
TETRAHEDRON = [(0, 2, 1), (0, 1, 3), (0, 3, 2), (1, 2, 3)]


def obj_text(points, faces, digits="%.6f"):
    """A negative corner counts back from the last point, and is written that way."""
    point_line = f"v {digits} {digits} {digits}\n"
    lines = [point_line % point for point in points]
    lines += ["f %d %d %d\n" % (a + (a >= 0), b + (b >= 0), c + (c >= 0)) for a, b, c in faces]
    return "".join(lines)


def together(meshes):
    points, faces = [], []
    for own_points, own_faces in meshes:
        faces += [tuple(len(points) + corner for corner in face) for face in own_faces]
        points += own_points
    return points, faces


def cells(around=AROUND, across=ACROSS):
    """A ring has a point for each of its cells, in this order."""
    return [(i, j) for i in range(around) for j in range(across)]


def cell_faces(i, j, around=AROUND, across=ACROSS):
    row, next_row, next_j = i * across, (i + 1) % around * across, (j + 1) % across
    return [(row + j, next_row + j, next_row + next_j), (row + j, next_row + next_j, row + next_j)]


def surface(i, j, height=0.0):
    u, v = math.tau * i / AROUND, math.tau * j / ACROSS
    thickness = 30 + math.sin(7 * u) * math.cos(5 * v) + height
    reach = 100 + thickness * math.cos(v)
    return reach * math.cos(u), reach * math.sin(u), thickness * math.sin(v)


def ring(damage):
    """Returns a bumpy ring of a million faces. `damage` says what to plant at each of some cells."""
    points = [surface(i, j) for i, j in cells()]
    faces = []

    def add_speck(at, is_inward):
        faces.extend([len(points) + k for k in (face[::-1] if is_inward else face)] for face in TETRAHEDRON)
        x, y, z = at
        points.extend([(x, y, z), (x + 0.3, y, z), (x, y + 0.3, z), (x, y, z + 0.3)])

    for i, j in cells():
        kind = damage.get((i, j))
        if kind == "flipped_patch":
            faces += [(a, c, b) for a, b, c in cell_faces(i, j)]
        elif kind != "hole":
            faces += cell_faces(i, j)

        if kind == "fragment":
            add_speck(surface(i, j, 3), is_inward=False)
        elif kind == "cavity":
            add_speck(surface(i, j, -5), is_inward=True)
        elif kind == "crossing":  # Two spikes lean through each other.
            points[i * ACROSS + j] = surface(i + 3, j, 1)
            points[(i + 3) % AROUND * ACROSS + j] = surface(i, j, 1)

    return points, faces


def damaged_ring():
    """It has a thousand each of holes, inside-out patches, crossings, loose fragments and cavities."""
    kinds = ["hole", "flipped_patch", "crossing", "fragment", "cavity"]
    chosen = [(i, j) for i, j in cells() if i % SPACING == j % SPACING == 0]
    return ring({cell: kinds[index % len(kinds)] for index, cell in enumerate(chosen)})


def run(text, exit_code, options=()):
    command = [os.environ["PROGRAM"], "--json", "-", *options]
    result = subprocess.run(command, input=text, text=True, capture_output=True)
    assert result.returncode == exit_code, (result.returncode, result.stderr)
    return result


def report_on(text, exit_code, options=()):
    return json.loads(run(text, exit_code, options).stdout)


def defects(report, kind=None):
    """Lists those of that kind, or all of them."""
    return [each for place in report["places"] for each in place["defects"] if kind in (None, each["kind"])]


def count_defects(report):
    return collections.Counter(defect["kind"] for defect in defects(report))


def expect_defects(report, **counts):
    assert count_defects(report) == counts, count_defects(report)


def expect_roles(report, **counts):
    roles = collections.Counter(piece["role"] for piece in report["pieces"])
    assert roles == counts, roles
