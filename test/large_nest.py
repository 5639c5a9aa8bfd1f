#!/usr/bin/env python3
"""A ball of a million faces in 1,000 strips has a thousand cavities that cross, under a stray patch."""
import math
import random

from scans import count_defects, expect_roles, obj_text, report_on, together


def ball(strips, rings, radius, center=(0, 0, 0), is_inward=False, first_ring=0):
    """Its faces go from pole to pole, a strip at a time."""
    def at(tilt, turn):
        offset = math.sin(tilt) * math.cos(turn), math.sin(tilt) * math.sin(turn), -math.cos(tilt)
        return tuple(middle + radius * each for middle, each in zip(center, offset))

    def index(strip, ring):
        return 0 if ring == 0 else 1 if ring == rings else 1 + strip % strips * (rings - 1) + ring

    points = [at(0, 0), at(math.pi, 0)]
    points += [at(math.pi * k / rings, math.tau * i / strips) for i in range(strips) for k in range(1, rings)]
    faces = []
    for i in range(strips):
        for k in range(first_ring, rings):
            a, b, c, d = index(i, k), index(i + 1, k), index(i + 1, k + 1), index(i, k + 1)
            faces += [face for face in [(a, b, c), (a, c, d)] if len(set(face)) == 3]
    return points, [face[::-1] if is_inward else face for face in faces]


balls = [ball(1000, 500, 100), ball(60, 30, 102, first_ring=20)]
for nth in range(500):
    # These are spread evenly. One of each pair breaks the skin, and the other overlaps it from below.
    z, turn = (2 * nth + 1) / 500 - 1, 2.4 * nth
    way = math.sqrt(1 - z * z) * math.cos(turn), math.sqrt(1 - z * z) * math.sin(turn), z
    for depth in [0.4, 1.9]:
        balls.append(ball(12, 8, 1, [(100 - depth) * each for each in way], is_inward=True))

points, faces = together(balls)
for order in [faces, random.Random(0).sample(faces, len(faces))]:
    report = report_on(obj_text(points, order), exit_code=1)
    expect_roles(report, bone=1, fragment=1, cavity=1000)
    assert report["pieces"][0]["face_count"] == 998_000
    kinds = set(count_defects(report))
    assert kinds == {"crossing", "fragment", "hole"}, kinds
