#!/usr/bin/env python3
"""Runs the built program on each sample scene, and reads the SVG back."""
import itertools
import math
import os
import re
import subprocess
import xml.etree.ElementTree as ElementTree
from pathlib import Path

SVG = "{http://www.w3.org/2000/svg}"
WINDINGS = {"whirl +1": 1, "source +1": 1, "sink +1": 1, "saddle −1": -1}


def check_frame(frame):
    groups = [group for group in frame.iter(SVG + "g") if "label" in group.get("class", "")]
    labels = [re.fullmatch(r"#\d+ (.*)", group.find(SVG + "text").text) for group in groups]
    assert sum(WINDINGS[label[1]] for label in labels) == 2
    paths = "".join(path.get("d") for path in frame.iter(SVG + "path"))
    assert paths.count("M") > 100 and set(paths) <= set("MLlhvHVaZ0123456789.- ")


def facing_corners(line):
    """Yields a line's corners as points on the globe, but not those near the horizon."""
    numbers = [float(word) for word in line.replace("l", " ").split()]
    for x, y in zip(itertools.accumulate(numbers[::2]), itertools.accumulate(numbers[1::2])):
        side, center = (1, 335) if x < 640 else (-1, 945)
        east, north = side * (x - center) / 265, (342 - y) / 265
        if math.hypot(east, north) < 0.85:
            yield east, north, side * math.sqrt(1 - east**2 - north**2)


def check_gap(frame, spacing):
    gap = math.radians(spacing / 2 - 0.08)  # Positions are rounded to a tenth of a pixel.
    hairs = [path for path in frame.iter(SVG + "path") if "hair" in path.get("class", "")]
    cells = {}
    for line in "".join(path.get("d") for path in hairs).split("M"):
        corners = [(point, [part // gap for part in point]) for point in facing_corners(line)]
        for point, cell in corners:
            for near in itertools.product(*[(part - 1, part, part + 1) for part in cell]):
                assert all(math.dist(point, other) > gap for other in cells.get(near, []))
        for point, cell in corners:
            cells.setdefault(tuple(cell), []).append(point)
    assert len(cells) > 500


def check_film(scene, frame_count, spacing=None):
    folder = Path(scene.stem)
    options = ["--spacing", str(spacing)] if spacing else []
    command = [os.environ["PROGRAM"], scene, "-o", folder, "--frames", str(frame_count), *options]
    report = subprocess.run(command, check=True, capture_output=True, text=True).stdout
    assert report.endswith("always total 2.\n")

    names = [f"frame-{index:04}.svg" for index in range(frame_count)]
    assert sorted(os.listdir(folder)) == names + ["loop.svg"]
    for name in names:
        check_frame(ElementTree.parse(folder / name).getroot())

    for name in names[:: frame_count // 4]:
        check_gap(ElementTree.parse(folder / name).getroot(), spacing or 3.5)

    timed = ElementTree.parse(folder / "loop.svg").findall(SVG + "g[@display]")
    assert len(timed) == frame_count
    for frame in timed:
        check_frame(frame)


if __name__ == "__main__":
    samples = sorted((Path(__file__).resolve().parent.parent / "scenes").glob("*.wind"))
    assert samples
    for sample in samples:
        check_film(sample, 180 if sample.stem == "storms" else 12)
    check_film(samples[0], 4, spacing=1)
