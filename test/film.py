#!/usr/bin/env python3
"""Runs the built program on each sample scene, and on a crowded one, and reads the SVG back."""
import os
import random
import subprocess
import xml.etree.ElementTree as ElementTree
from pathlib import Path

SVG = "{http://www.w3.org/2000/svg}"
WINDINGS = {"whirl +1": 1, "source +1": 1, "sink +1": 1, "saddle −1": -1}


def check_frame(frame):
    groups = [group for group in frame.iter(SVG + "g") if "label" in group.get("class", "")]
    assert sum(WINDINGS[group.find(SVG + "text").text] for group in groups) == 2
    paths = "".join(path.get("d") for path in frame.iter(SVG + "path"))
    assert paths.count("M") > 100 and set(paths) <= set("MLlhvHVaZ0123456789.- ")


def check_film(scene, frame_count, *options):
    folder = Path(scene.stem)
    command = [os.environ["PROGRAM"], scene, "-o", folder, "--frames", str(frame_count), *options]
    report = subprocess.run(command, check=True, capture_output=True, text=True).stdout
    assert report.endswith("always total 2.\n")

    names = [f"frame-{index:04}.svg" for index in range(frame_count)]
    assert sorted(os.listdir(folder)) == names + ["loop.svg"]
    for name in names:
        check_frame(ElementTree.parse(folder / name).getroot())

    timed = ElementTree.parse(folder / "loop.svg").findall(SVG + "g[@display]")
    assert len(timed) == frame_count
    for frame in timed:
        check_frame(frame)


samples = sorted((Path(__file__).resolve().parent.parent / "scenes").glob("*.wind"))
assert samples
for sample in samples:
    check_film(sample, 180 if sample.stem == "storms" else 12)

# Thirty gusts, down to the smallest radius, combed at the finest spacing.
rng = random.Random(1)
lines = ["title <Crowded> & \x01 odd"]
for index in range(30):
    place = f"{rng.randrange(90)}{rng.choice('NS')} {rng.randrange(180)}{rng.choice('EW')}"
    shape = ["whirl", "breeze"][index % 2]
    lines += [f"{shape} at {place} radius {2 + index}", f"50% strength {rng.uniform(-1, 1):.2f}"]
Path("crowded.wind").write_text("\n".join(lines))
check_film(Path("crowded.wind"), 4, "--spacing", "1")
