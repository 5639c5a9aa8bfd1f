#!/usr/bin/env python3
"""Pulls a spike out of a closed, inside-out ring of a million faces, where floats can't find the volume."""
import math

from large_scan import ACROSS, AROUND, inspect, ring

FAR = 3.4e38  # Some scanners write the largest float for a point that they missed.

_, rest = ring({(i, j): "flipped_patch" for i in range(AROUND) for j in range(ACROSS)}).split("\n", 1)
report = inspect(f"v {FAR} 0 {FAR}\n{rest}", exit_code=1)
[patch, spike] = [defect for place in report["places"] for defect in place["defects"]]
assert spike["kind"] == "spike" and spike["points"] == [1] and report["pieces"][0]["has_spikes"]
assert patch["kind"] == "flipped_patch" and len(patch["faces"]) == report["face_count"]

# The spike is a pyramid on the six triangles that were around the point, which make three cells.
cell = math.tau * 130 / AROUND * math.tau * 30 / ACROSS
assert math.isclose(report["pieces"][0]["volume"], FAR * cell, rel_tol=1e-3), report["pieces"]
