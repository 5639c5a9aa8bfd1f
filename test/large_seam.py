#!/usr/bin/env python3
"""Gives each face of a ring of a million its own points, as STL does, and mends it."""
import os

from scans import obj_text, report_on, ring, run

points, faces = ring({})
scan = "".join(obj_text([points[corner] for corner in face], [(-3, -2, -1)]) for face in faces)
options = ["--mend", "seamless.obj", "--up-to", "10"]

refused = run(scan, exit_code=2, options=options)
assert refused.stdout == "" and "unjoined seam" in refused.stderr and "--weld" in refused.stderr, refused.stderr
assert not os.path.exists("seamless.obj")

report = report_on(scan, exit_code=0, options=options + ["--weld"])
assert (report["point_count"], report["face_count"]) == (len(points), len(faces))
assert report["mended"]["specks"] == report["mended"]["filled_holes"] == 0, report["mended"]
