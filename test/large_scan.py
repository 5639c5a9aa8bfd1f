#!/usr/bin/env python3
"""Plants thousands of defects in a ring of a million faces, and expects $PROGRAM to find just those."""
import collections
import json
import math
import os
import subprocess

AROUND, ACROSS = 1250, 400
SPACING = 10  # Defects are this many cells apart, so that they don't run together.
TETRAHEDRON = [(0, 2, 1), (0, 1, 3), (0, 3, 2), (1, 2, 3)]


def surface(i, j, height=0.0):
    u, v = math.tau * i / AROUND, math.tau * j / ACROSS
    thickness = 30 + math.sin(7 * u) * math.cos(5 * v) + height
    reach = 100 + thickness * math.cos(v)
    return reach * math.cos(u), reach * math.sin(u), thickness * math.sin(v)


def point_id(i, j):
    return i % AROUND * ACROSS + j % ACROSS


def ring(damage, squash=1.0):
    """Returns an OBJ file's text. `damage` says what to plant at each of some cells."""
    points = [surface(i, j) for i in range(AROUND) for j in range(ACROSS)]
    faces = []

    def add_speck(at, is_inward):
        faces.extend([len(points) + k for k in (face[::-1] if is_inward else face)] for face in TETRAHEDRON)
        x, y, z = at
        points.extend([(x, y, z), (x + 0.3, y, z), (x, y + 0.3, z), (x, y, z + 0.3)])

    for i in range(AROUND):
        for j in range(ACROSS):
            a, b, c, d = point_id(i, j), point_id(i + 1, j), point_id(i + 1, j + 1), point_id(i, j + 1)
            kind = damage.get((i, j))
            if kind == "flipped_patch":
                faces += [(a, c, b), (a, d, c)]
            elif kind != "hole":
                faces += [(a, b, c), (a, c, d)]

            if kind == "fragment":
                add_speck(surface(i, j, 3), is_inward=False)
            elif kind == "cavity":
                add_speck(surface(i, j, -5), is_inward=True)
            elif kind == "crossing":  # Two spikes lean through each other.
                points[a] = surface(i + 3, j, 1)
                points[point_id(i + 3, j)] = surface(i, j, 1)

    lines = [f"v {x:.6f} {y:.6f} {z * squash:.6f}" for x, y, z in points]
    return "\n".join(lines + [f"f {a + 1} {b + 1} {c + 1}" for a, b, c in faces])


def inspect(text, exit_code):
    run = subprocess.run([os.environ["PROGRAM"], "--json", "-"], input=text, text=True, capture_output=True)
    assert run.returncode == exit_code, (run.returncode, run.stderr)
    return json.loads(run.stdout)


def check_sound():
    [bone] = inspect(ring({}), exit_code=0)["pieces"]
    # The bumps add a quarter to the mean square of the thickness.
    assert math.isclose(bone["volume"], 2 * math.pi**2 * 100 * 900.25, rel_tol=1e-4), bone


def planned_damage():
    kinds = ["hole", "flipped_patch", "crossing", "fragment", "cavity"]
    cells = [(i, j) for i in range(0, AROUND, SPACING) for j in range(0, ACROSS, SPACING)]
    return {cell: kinds[index % len(kinds)] for index, cell in enumerate(cells)}


def check_damaged():
    report = inspect(ring(planned_damage()), exit_code=1)
    places = report["places"]
    found = collections.Counter(defect["kind"] for place in places for defect in place["defects"])
    assert found == {"hole": 1000, "flipped_patch": 1000, "crossing": 1000, "fragment": 1000}, found
    roles = collections.Counter(piece["role"] for piece in report["pieces"])
    assert roles == {"bone": 1, "fragment": 1000, "cavity": 1000}, roles
    assert report["open_edge_count"] == 4000
    assert "volume" not in report["pieces"][0]

    assert len(places) < 400, len(places)
    areas = [place["area"] for place in places]
    assert areas == sorted(areas, reverse=True)
    for place in places:
        for defect in place["defects"]:
            assert math.dist(defect["at"].values(), place["at"].values()) <= report["radius"]


def check_distant_speck():
    """Some scanners write the largest float for a point that they missed."""
    speck = "\nv 3.4e38 0 0\nv 3.4e38 1 0\nv 3.4e38 0 1\nf -3 -2 -1\n"
    report = inspect(ring(planned_damage()) + speck, exit_code=1)
    roles = collections.Counter(piece["role"] for piece in report["pieces"])
    assert roles == {"bone": 1, "fragment": 1001, "cavity": 1000}, roles


def check_thin_and_inside_out():
    """The ring is pressed flat, lacks a twelfth of its cells, and has all the others turned over."""
    cells = [(i, j) for i in range(AROUND) for j in range(ACROSS)]
    damage = {(i, j): "hole" if i % 3 == 1 and j % 4 == 0 else "flipped_patch" for i, j in cells}
    report = inspect(ring(damage, squash=0.01), exit_code=1)
    [patch] = [defect for place in report["places"] for defect in place["defects"] if defect["kind"] != "hole"]
    assert patch["kind"] == "flipped_patch" and len(patch["faces"]) == report["face_count"]


if __name__ == "__main__":
    check_sound()
    check_damaged()
    check_distant_speck()
    check_thin_and_inside_out()
