#!/usr/bin/env python3
"""Plants thousands of defects in a ring of a million faces, and expects $PROGRAM to find just those."""
import math

from scans import MISSED, cells, damaged_ring, defects, expect_defects, expect_roles, obj_text, report_on, ring


def check_sound():
    [bone] = report_on(obj_text(*ring({})), exit_code=0)["pieces"]
    # The bumps add a quarter to the mean square of the thickness.
    assert math.isclose(bone["volume"], 2 * math.pi**2 * 100 * 900.25, rel_tol=1e-4), bone


def check_damaged():
    report = report_on(obj_text(*damaged_ring()), exit_code=1)
    expect_defects(report, hole=1000, flipped_patch=1000, crossing=1000, fragment=1000)
    expect_roles(report, bone=1, fragment=1000, cavity=1000)
    assert report["open_edge_count"] == 4000
    assert "volume" not in report["pieces"][0]

    places = report["places"]
    assert len(places) < 400, len(places)
    areas = [place["area"] for place in places]
    assert areas == sorted(areas, reverse=True)
    for place in places:
        for defect in place["defects"]:
            assert math.dist(defect["at"].values(), place["at"].values()) <= report["radius"]


def check_distant_speck():
    speck = obj_text([(MISSED, 0, 0), (MISSED, 1, 0), (MISSED, 0, 1)], [(-3, -2, -1)])
    report = report_on(obj_text(*damaged_ring()) + speck, exit_code=1)
    expect_roles(report, bone=1, fragment=1001, cavity=1000)


def check_thin_and_inside_out():
    """The ring is pressed flat, lacks a twelfth of its cells, and has all the others turned over."""
    points, faces = ring({(i, j): "hole" if i % 3 == 1 and j % 4 == 0 else "flipped_patch" for i, j in cells()})
    report = report_on(obj_text([(x, y, z * 0.01) for x, y, z in points], faces), exit_code=1)
    [patch] = [defect for defect in defects(report) if defect["kind"] != "hole"]
    assert patch["kind"] == "flipped_patch" and len(patch["faces"]) == report["face_count"]


check_sound()
check_damaged()
check_distant_speck()
check_thin_and_inside_out()
