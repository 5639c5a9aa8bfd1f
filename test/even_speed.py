#!/usr/bin/env python3
"""A scan that's awkward for floats should take about as long as a like one that isn't."""
import math
import resource

from scans import MISSED, cell_faces, cells, obj_text, run

MOST_RATIO = 4  # Falling back on big integers for every pair of faces makes it 4.5 to 10.


def cpu_seconds(points, faces, exit_code):
    scan = obj_text(points, faces, digits="%r")
    before = resource.getrusage(resource.RUSAGE_CHILDREN).ru_utime
    run(scan, exit_code)
    return resource.getrusage(resource.RUSAGE_CHILDREN).ru_utime - before


def ring_with_missed_points(missed_at, around=200, across=100):
    points, faces = [], []
    for i, j in cells(around, across):
        u, v = math.tau * i / around, math.tau * j / across
        reach = 10 + 3 * math.cos(v)
        point = reach * math.cos(u), reach * math.sin(u), 3 * math.sin(v)
        points.append(missed_at if len(points) % 331 == 0 else point)
        faces += cell_faces(i, j, around, across)
    return cpu_seconds(points, faces, exit_code=1)


def cone(tip, sides=1500):
    rim = [(math.cos(math.tau * i / sides), math.sin(math.tau * i / sides), 0) for i in range(sides)]
    faces = [face for i in range(sides) for face in [(sides, (i + 1) % sides, i), (sides + 1, i, (i + 1) % sides)]]
    return cpu_seconds(rim + [(0, 0, 0), tip], faces, exit_code=0)


def compare(name, awkward, easy):
    print(f"{name}: {awkward:.1f} s, against {easy:.1f} s")
    return awkward < MOST_RATIO * easy


results = [
    compare("missed points", ring_with_missed_points((MISSED,) * 3), ring_with_missed_points((9999,) * 3)),
    compare("upright cone", cone((0, 0, 10)), cone((0.01, 0.02, 10))),
]
assert all(results)
