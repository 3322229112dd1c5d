#!/usr/bin/env python3
"""Checks that the built program reports a near miss in several seconds, with nothing lost."""
import os
import random
import resource
import subprocess
from pathlib import Path


# The limit is on the time of all cores together, which a busy machine hardly changes.
def report_of(scene, most_seconds=20):
    Path("scene.wind").write_text(scene)
    before = resource.getrusage(resource.RUSAGE_CHILDREN).ru_utime
    run = subprocess.run([os.environ["PROGRAM"], "scene.wind"], check=True, capture_output=True, text=True)
    seconds = resource.getrusage(resource.RUSAGE_CHILDREN).ru_utime - before
    assert seconds < most_seconds, f"this took {seconds:.0f} s:\n{scene}"
    return run.stdout


equator = report_of("whirl at 90N 0E\nwhirl at 90S 0E\nbreeze at 0N 0E radius 5\n50% at 0N 90E")
assert " - 2 saddles = 2" in equator and "None appears, cancels or changes its kind." in equator

breezes = [
    f"breeze at {latitude} {longitude} toward {toward}\n"
    for latitude, toward in [("0N", "W"), ("45N", "E"), ("45S", "E")]
    for longitude in ["0E", "90E", "180E", "90W"]
]
storm = "whirl at 15N 40W radius 10 strength 0\n50% at 35N 70W strength 2"
belts = report_of("".join(breezes) + storm, most_seconds=40)
assert "At the start: 10 whirls - 8 saddles = 2" in belts
assert [belts.count(verb) for verb in [" appears ", " cancels ", " becomes "]] == [14, 14, 18]

# Two gusts cancel along a circle at any tilt, and a moving breeze only just breaks that calm.
rng = random.Random(1)
for strength in [1e-2, 1e-4, 1e-6]:
    north, east, radius = rng.randrange(90), rng.randrange(180), rng.randrange(20, 60)
    here, opposite = f"at {north}N {east}E radius {radius}", f"at {north}S {180 - east}W radius {radius}"
    breeze = f"breeze at 10S 30E radius 90 strength {strength}\n50% at {rng.randrange(60)}N 70E"
    report_of(f"whirl {here}\nwhirl {opposite}\n{breeze}")
    report_of(f"whirl {here}\nwhirl at {north}N {east}E radius 120 strength -0.7\n{breeze}")
