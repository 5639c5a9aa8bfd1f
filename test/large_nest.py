#!/usr/bin/env python3
"""A ball of a million faces in 1,000 strips has a thousand cavities that cross, under a stray patch."""
import collections
import math
import random

from large_scan import inspect


def ball(strips, rings, radius, center=(0, 0, 0), is_inward=False, first_ring=0):
    """Returns OBJ lines that go from pole to pole, a strip at a time."""
    def at(tilt, turn):
        offset = math.sin(tilt) * math.cos(turn), math.sin(tilt) * math.sin(turn), -math.cos(tilt)
        return "v %.6f %.6f %.6f" % tuple(middle + radius * each for middle, each in zip(center, offset))

    def number(strip, ring):
        return (0 if ring == 0 else 1 if ring == rings else 1 + strip % strips * (rings - 1) + ring) - len(points)

    points = [at(0, 0), at(math.pi, 0)]
    points += [at(math.pi * k / rings, math.tau * i / strips) for i in range(strips) for k in range(1, rings)]
    faces = []
    for i in range(strips):
        for k in range(first_ring, rings):
            a, b, c, d = number(i, k), number(i + 1, k), number(i + 1, k + 1), number(i, k + 1)
            faces += [face for face in [(a, b, c), (a, c, d)] if len(set(face)) == 3]
    return points + ["f %d %d %d" % (face[::-1] if is_inward else face) for face in faces]


lines = ball(1000, 500, 100) + ball(60, 30, 102, first_ring=20)
for nth in range(500):
    # These are spread evenly. One of each pair breaks the skin, and the other overlaps it from below.
    z, turn = (2 * nth + 1) / 500 - 1, 2.4 * nth
    way = math.sqrt(1 - z * z) * math.cos(turn), math.sqrt(1 - z * z) * math.sin(turn), z
    for depth in [0.4, 1.9]:
        lines += ball(12, 8, 1, [(100 - depth) * each for each in way], is_inward=True)

points = [line for line in lines if line[0] == "v"]
faces, count = [], 0
for line in lines:
    count += line[0] == "v"
    if line[0] == "f":
        faces.append("f " + " ".join(str(count + 1 + int(word)) for word in line.split()[1:]))

for order in [faces, random.Random(0).sample(faces, len(faces))]:
    report = inspect("\n".join(points + order), exit_code=1)
    roles = collections.Counter(piece["role"] for piece in report["pieces"])
    assert roles == {"bone": 1, "fragment": 1, "cavity": 1000}, roles
    assert report["pieces"][0]["face_count"] == 998_000
    kinds = {defect["kind"] for place in report["places"] for defect in place["defects"]}
    assert kinds == {"crossing", "fragment", "hole"}, kinds
