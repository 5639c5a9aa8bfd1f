#!/usr/bin/env python3
"""Pulls a spike out of a closed, inside-out ring of a million faces, where floats can't find the volume."""
import math

from scans import ACROSS, AROUND, MISSED, cells, defects, obj_text, report_on, ring

points, faces = ring({cell: "flipped_patch" for cell in cells()})
points[0] = (MISSED, 0, MISSED)
report = report_on(obj_text(points, faces), exit_code=1)
[patch, spike] = defects(report)
assert spike["kind"] == "spike" and spike["points"] == [1] and report["pieces"][0]["has_spikes"]
assert patch["kind"] == "flipped_patch" and len(patch["faces"]) == report["face_count"]

# The spike is a pyramid on the six triangles that were around the point, which make three cells.
cell = math.tau * 130 / AROUND * math.tau * 30 / ACROSS
assert math.isclose(report["pieces"][0]["volume"], MISSED * cell, rel_tol=1e-3), report["pieces"]
