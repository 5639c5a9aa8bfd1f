#!/usr/bin/env python3
"""A scan that's awkward for floats should take about as long as a like one that isn't."""
import math
import resource

from large_scan import inspect

MOST_RATIO = 4  # Falling back on big integers for every pair of faces makes it 4.5 to 10.


def cpu_seconds(points, faces, exit_code):
    lines = [f"v {x} {y} {z}" for x, y, z in points] + [f"f {a + 1} {b + 1} {c + 1}" for a, b, c in faces]
    before = resource.getrusage(resource.RUSAGE_CHILDREN).ru_utime
    inspect("\n".join(lines), exit_code)
    return resource.getrusage(resource.RUSAGE_CHILDREN).ru_utime - before


def ring_with_missed_points(missed_at, around=200, across=100):
    points, faces = [], []
    for i in range(around):
        for j in range(across):
            u, v = math.tau * i / around, math.tau * j / across
            reach = 10 + 3 * math.cos(v)
            point = reach * math.cos(u), reach * math.sin(u), 3 * math.sin(v)
            points.append(missed_at if len(points) % 331 == 0 else point)
            row, next_row, k = i * across, (i + 1) % around * across, (j + 1) % across
            faces += [(row + j, next_row + j, next_row + k), (row + j, next_row + k, row + k)]
    return cpu_seconds(points, faces, exit_code=1)


def cone(tip, sides=1500):
    rim = [(math.cos(math.tau * i / sides), math.sin(math.tau * i / sides), 0) for i in range(sides)]
    faces = [face for i in range(sides) for face in [(sides, (i + 1) % sides, i), (sides + 1, i, (i + 1) % sides)]]
    return cpu_seconds(rim + [(0, 0, 0), tip], faces, exit_code=0)


def compare(name, awkward, easy):
    print(f"{name}: {awkward:.1f} s, against {easy:.1f} s")
    return awkward < MOST_RATIO * easy


results = [
    compare("missed points", ring_with_missed_points((3.4e38,) * 3), ring_with_missed_points((9999,) * 3)),
    compare("upright cone", cone((0, 0, 10)), cone((0.01, 0.02, 10))),
]
assert all(results)
