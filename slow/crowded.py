#!/usr/bin/env python3
"""Reads back the film of a crowded scene. Run it in an empty folder, with the build's path in $PROGRAM."""
import random
import runpy
from pathlib import Path

check_film = runpy.run_path(str(Path(__file__).resolve().parent.parent / "test/film.py"))["check_film"]

# Thirty gusts, down to the smallest radius, combed at the finest spacing, under a ring.
rng = random.Random(1)
lines = ["title <Crowded> & \x01 odd", "ring at 0N 0E radius 2", "50% at 60N 170E radius 178"]
for index in range(30):
    place = f"{rng.randrange(90)}{rng.choice('NS')} {rng.randrange(180)}{rng.choice('EW')}"
    shape = ["whirl", "breeze"][index % 2]
    lines += [f"{shape} at {place} radius {2 + index}", f"50% strength {rng.uniform(-1, 1):.2f}"]
Path("crowded.wind").write_text("\n".join(lines))
check_film(Path("crowded.wind"), 4, spacing=1)
