#!/usr/bin/env python3
"""Mends a small bone that has lost 2% of its faces, and then a damaged ring of a million faces."""
import collections
import json
import math
import os
import random
import subprocess

from large_scan import inspect, planned_damage, ring, surface


def mend(lines, out, exit_code, options=()):
    """Returns what was mended, the report, and the copy's lines before the lids."""
    command = [os.environ["PROGRAM"], "--json", "-", "--mend", out, *options]
    run = subprocess.run(command, input="\n".join(lines), text=True, capture_output=True)
    assert run.returncode == exit_code, (run.returncode, run.stderr)
    report = json.loads(run.stdout)
    mended = report.pop("mended")
    with open(out) as file:
        text = file.read()
    assert report == inspect(text, exit_code)
    return mended, report, text.split("g filled\n")[0].splitlines()


def positions(lines):
    """Each face's corners as they were written, in no order."""
    points = [line for line in lines if line[0] == "v"]
    return [frozenset(points[int(word) - 1] for word in line.split()[1:]) for line in lines if line[0] == "f"]


def check_pinholes(seed):
    around, across, rng = 250, 60, random.Random(seed)
    cells = [(i, j) for i in range(around) for j in range(across)]
    lines = ["v %.4f %.4f %.4f" % surface(i * 5, j * 400 / across) for i, j in cells]
    for i, j in cells:
        a, b, c, d = (1 + (i + di) % around * across + (j + dj) % across for di, dj in [(0, 0), (1, 0), (1, 1), (0, 1)])
        lines += [face for face in [f"f {a} {b} {c}", f"f {a} {c} {d}"] if rng.random() >= 0.02]

    mended, report, kept = mend(lines, f"small{seed}.obj", exit_code=0)
    assert mended["filled_holes"] > 500 and report["face_count"] == 30_000, mended
    assert len(set(positions(lines)) - set(positions(kept))) == mended["specks"]


def check_damaged():
    lines = ring(planned_damage()).splitlines()
    copies = [line for line in lines if line[0] == "f"][::10]
    with open("large.obj", "w") as old:
        old.write("This is longer than the copy that replaces it.\n" * 2_000_000)
    mended, report, kept = mend(lines + copies, "large.obj", exit_code=1, options=["--replace"])
    counts = [mended[name] for name in ["spare_faces", "specks", "turned_faces", "filled_holes"]]
    assert counts == [len(copies), 1000, 2000, 1000], mended
    assert math.isclose(mended["up_to"], report["pieces"][0]["area"] / 1000, rel_tol=0.01)

    left = collections.Counter(defect["kind"] for place in report["places"] for defect in place["defects"])
    assert left == {"crossing": 1000}, left
    roles = collections.Counter(piece["role"] for piece in report["pieces"])
    assert roles == {"bone": 1, "cavity": 1000}, roles

    before, after = set(positions(lines)), set(positions(kept))
    assert after <= before and len(before - after) == 4 * 1000


for seed in range(5):
    check_pinholes(seed)
check_damaged()
