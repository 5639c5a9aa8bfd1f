#!/usr/bin/env python3
"""Gives each face of a ring of a million its own points, as STL does, and mends it."""
import json
import os
import subprocess

from large_scan import ring

lines = ring({}).splitlines()
points = [line for line in lines if line[0] == "v"]
faces = [[points[int(word) - 1] for word in line.split()[1:]] for line in lines if line[0] == "f"]
scan = "".join("\n".join(corners) + "\nf -3 -2 -1\n" for corners in faces)
command = [os.environ["PROGRAM"], "--json", "-", "--mend", "seamless.obj", "--up-to", "10"]

run = subprocess.run(command, input=scan, text=True, capture_output=True)
assert (run.returncode, run.stdout) == (2, ""), (run.returncode, run.stderr)
assert "unjoined seam" in run.stderr and "--weld" in run.stderr, run.stderr
assert not os.path.exists("seamless.obj")

run = subprocess.run(command + ["--weld"], input=scan, text=True, capture_output=True)
assert run.returncode == 0, (run.returncode, run.stderr)
report = json.loads(run.stdout)
assert (report["point_count"], report["face_count"]) == (len(points), len(faces))
assert report["mended"]["specks"] == report["mended"]["filled_holes"] == 0, report["mended"]
