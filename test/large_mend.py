#!/usr/bin/env python3
"""Mends a small bone that has lost 2% of its faces, and then a damaged ring of a million faces."""
import math
import random

from scans import cell_faces, cells, damaged_ring, expect_defects, expect_roles, obj_text, report_on, surface


def mend(scan, out, exit_code, options=()):
    """Returns what was mended, the report, and the copy's text before the lids."""
    report = report_on(scan, exit_code, ["--mend", out, *options])
    mended = report.pop("mended")
    with open(out) as file:
        text = file.read()
    assert report == report_on(text, exit_code)
    return mended, report, text.split("g filled\n")[0]


def positions(text):
    """Each face's corners as they were written, in no order."""
    lines = text.splitlines()
    points = [line for line in lines if line[0] == "v"]
    return {frozenset(points[int(word) - 1] for word in line.split()[1:]) for line in lines if line[0] == "f"}


def check_pinholes(seed):
    around, across, rng = 250, 60, random.Random(seed)
    points = [surface(i * 5, j * 400 / across) for i, j in cells(around, across)]
    faces = [face for i, j in cells(around, across) for face in cell_faces(i, j, around, across)]
    scan = obj_text(points, [face for face in faces if rng.random() >= 0.02], digits="%.4f")

    mended, report, kept = mend(scan, f"small{seed}.obj", exit_code=0)
    assert mended["filled_holes"] > 500 and report["face_count"] == 30_000, mended
    assert len(positions(scan) - positions(kept)) == mended["specks"]


def check_damaged():
    points, faces = damaged_ring()
    copies = faces[::10]
    scan = obj_text(points, faces + copies)
    with open("large.obj", "w") as old:
        old.write("This is longer than the copy that replaces it.\n" * 2_000_000)
    mended, report, kept = mend(scan, "large.obj", exit_code=1, options=["--replace"])
    counts = [mended[name] for name in ["spare_faces", "specks", "turned_faces", "filled_holes"]]
    assert counts == [len(copies), 1000, 2000, 1000], mended
    assert math.isclose(mended["up_to"], report["pieces"][0]["area"] / 1000, rel_tol=0.01)
    expect_defects(report, crossing=1000)
    expect_roles(report, bone=1, cavity=1000)

    before, after = positions(scan), positions(kept)
    assert after <= before and len(before - after) == 4 * 1000


for seed in range(5):
    check_pinholes(seed)
check_damaged()
