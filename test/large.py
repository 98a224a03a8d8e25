#!/usr/bin/env python3
"""Surveys 50,000 pictures, of which 30,000 are one numbered run that was copied in one go."""
import os
import subprocess

COPIED = 1_426_161_600  # 12 March 2015


def add(folder, count):
    os.makedirs(folder)
    for number in range(1, count + 1):
        path = f"{folder}/IMG_{number:05}.jpg"
        open(path, "w").close()
        os.utime(path, (COPIED, COPIED + number // 50))


def survey(*arguments):
    return subprocess.run(
        [os.environ["PROGRAM"], *arguments],
        env={"TZ": "UTC"}, capture_output=True, text=True, check=True, timeout=60,
    ).stdout


add("pics/Camera", 30_000)
for trip in range(200):
    add(f"pics/{1970 + trip % 40}/Trip {trip}", 100)

report = survey("pics")
assert report.startswith("50,000 pictures: 20,000 on the timeline, 30,000 not yet placed, 0 with")
assert "12 March 2015 (50,000 files)" in report
assert "29,999 other pictures. So far: 2015 or earlier.\n  Camera/IMG_15000.jpg =" in report

lines = survey("--labels", "pics").splitlines()
assert len(lines) == len(set(lines)) == 50_000
assert lines[0] == "1970\t1970/Trip 0/IMG_00001.jpg"
assert lines[-1] == "2015 or earlier\tCamera/IMG_30000.jpg"

# In a long run with two readings, every answer reaches every picture.
add("either/03-04-2005", 30_000)
report = survey("either")
assert report.count("\n4 March 2005 or 3 April 2005\n") == 1
assert "29,999 other pictures. So far: 4 March 2005 or 3 April 2005." in report
