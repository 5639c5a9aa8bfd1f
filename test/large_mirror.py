#!/usr/bin/env python3
"""Mirrors a damaged ring of a million faces, and then lists a tenth of its faces again."""
import collections

from large_scan import inspect, planned_damage, ring


def defects(report, kind):
    return [defect for place in report["places"] for defect in place["defects"] if defect["kind"] == kind]


def holes(report):
    return sorted((hole["points"], hole["area"]) for hole in defects(report, "hole"))


def inside_out(report):
    return {face for patch in defects(report, "flipped_patch") for face in patch["faces"]}


def check_roles(report):
    roles = collections.Counter(piece["role"] for piece in report["pieces"])
    assert roles == {"bone": 1, "fragment": 1000, "cavity": 1000}, roles


lines = ["v -" + line[2:] if line[0] == "v" else line for line in ring(planned_damage()).splitlines()]
lines = [line.replace("--", "") for line in lines]
mirrored = inspect("\n".join(lines), exit_code=1)
check_roles(mirrored)
assert len(holes(mirrored)) == 1000

# The thousand patches of two faces that had been turned over are now the only ones that are right.
count, wrong = mirrored["face_count"], inside_out(mirrored)
assert len(wrong) == count - 2000

copies = [line for line in lines if line[0] == "f"][::10]
repeated = inspect("\n".join(lines + copies), exit_code=1)
check_roles(repeated)
assert holes(repeated) == holes(mirrored)
assert inside_out(repeated) == wrong | {count + 1 + nth for nth in range(len(copies)) if 10 * nth + 1 in wrong}
