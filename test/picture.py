#!/usr/bin/env python3
# Reads the built program's SVG as a browser would, and judges the skiers that it shows.
import os
import subprocess
import xml.etree.ElementTree as xml
from pathlib import Path

SVG = "{http://www.w3.org/2000/svg}"
PAUSE_BEFORE = 1.0
course = Path(__file__).parent.parent / "examples" / "club-hill.txt"
report = subprocess.run([os.environ["PROGRAM"], course], check=True, capture_output=True, text=True)
page = xml.parse("race.svg").getroot()
by_id = {element.get("id"): element for element in page.iter()}

# A browser silently ignores a reference or an animation that's malformed.
for element in page.iter():
    if element.tag == SVG + "use":
        assert element.get("href")[1:] in by_id
    if "keyTimes" in element.attrib:
        times = [float(time) for time in element.get("keyTimes").split(";")]
        assert times == sorted(times) and times[0] == 0 and times[-1] <= 1
        assert times[-1] == 1 or element.get("calcMode") == "discrete"
        assert len(times) == len(element.get("values").split(";"))

gates = [line.split()[1:] for line in course.read_text().splitlines() if line.startswith("gate")]
rows = [line.split() for line in report.stdout.splitlines() if line.startswith(("Gate", "Finish"))]
assert len(gates) == 11 and len(rows) == 12

for role, time_column in [("planner", -6), ("aimer", -3)]:
    motion = by_id[role + "-figure"].find(f"{SVG}g/{SVG}animateTransform")
    seconds = float(motion.get("dur").rstrip("s"))
    at_level = {}
    for share, place in zip(motion.get("keyTimes").split(";"), motion.get("values").split(";")):
        x, y = map(float, place.split())
        at_level.setdefault(y, (x, float(share) * seconds - PAUSE_BEFORE))

    for pole_x, y, side in gates:
        offset = at_level[float(y)][0] - float(pole_x)
        assert round(offset if side == "right" else -offset, 2) >= 0.2, (role, y)

    # The clock drops what's below a hundredth, and key times are rounded to a few microseconds.
    for y, row in zip([float(gate[1]) for gate in gates] + [160.0], rows):
        assert -1e-5 < at_level[y][1] - float(row[time_column]) < 0.01 + 1e-5, (role, y)
