#!/usr/bin/env python3
"""Mirrors a damaged ring of a million faces, and then lists a tenth of its faces again."""
from scans import damaged_ring, defects, expect_roles, obj_text, report_on


def holes(report):
    return sorted((hole["points"], hole["area"]) for hole in defects(report, "hole"))


def inside_out(report):
    return {face for patch in defects(report, "flipped_patch") for face in patch["faces"]}


points, faces = damaged_ring()
points = [(-x, y, z) for x, y, z in points]
mirrored = report_on(obj_text(points, faces), exit_code=1)
expect_roles(mirrored, bone=1, fragment=1000, cavity=1000)
assert len(holes(mirrored)) == 1000

# The thousand patches of two faces that had been turned over are now the only ones that are right.
count, wrong = mirrored["face_count"], inside_out(mirrored)
assert len(wrong) == count - 2000

copies = faces[::10]
repeated = report_on(obj_text(points, faces + copies), exit_code=1)
expect_roles(repeated, bone=1, fragment=1000, cavity=1000)
assert holes(repeated) == holes(mirrored)
assert inside_out(repeated) == wrong | {count + 1 + nth for nth in range(len(copies)) if 10 * nth + 1 in wrong}
