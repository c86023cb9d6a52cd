#!/usr/bin/env python3
"""Measures the built program's close-ups from the SVG alone, against true distances."""
import itertools
import math
import os
import re
import subprocess
import xml.etree.ElementTree as ET

from helpers import EXAMPLES, SVG, value


def film_of(name, *options):
    command = [os.environ["PROGRAM"], EXAMPLES / name, *options]
    return subprocess.run(command, capture_output=True, check=True).stdout


def texts(root, kind, progress):
    """Returns where each text of this kind is pinned, by what it says."""
    return {
        text.text: tuple(map(float, re.findall(r"[-\d.]+", value(group, "transform", progress))))
        for group in root.findall(SVG + "g[@display]")
        for text in group.findall(SVG + "text")
        if text.get("class").split()[0] == kind and value(group, "display", progress) != "none"
    }


def kilometers(a, b):
    (north_a, east_a), (north_b, east_b) = (map(math.radians, place) for place in (a, b))
    across = math.cos(north_a) * math.cos(north_b) * math.cos(east_a - east_b)
    return 6371 * math.acos(math.sin(north_a) * math.sin(north_b) + across)


def check_scale_bar(name, *options):
    towns = re.findall(r"(?:stop|postcard) (.*)\n\s*at (\S+) (\S+)", (EXAMPLES / name).read_text())
    places = {town: (float(north), float(east)) for town, north, east in towns}
    root = ET.fromstring(film_of(name, *options))
    frames = round(float(root.find(f".//{SVG}animate").get("dur").rstrip("s")) * 25)
    compared = 0
    for frame in range(frames):
        progress = (frame + 0.5) / frames
        for words in texts(root, "scale", progress):
            paths = [value(path, "d", progress) for path in root.find(SVG + "g[@class='scale-bar']")]
            [bar] = [path for path in paths if path != "M0 0"]
            pixels_per_km = int(re.findall(r"-?\d+", bar)[4]) / 4 / int(words.removesuffix(" km"))

            # Farther from the center, the globe's curve shortens things.
            near = 0.15 * 6371 * pixels_per_km
            dots = texts(root, "town", progress)
            for a, b in itertools.combinations(dots, 2):
                if all(math.dist(dots[town], (366, 330)) < near for town in (a, b)):
                    expected = kilometers(places[a], places[b]) * pixels_per_km
                    assert abs(math.dist(dots[a], dots[b]) - expected) < 0.02 * expected + 0.15, (frame, a, b)
                    compared += 1

    assert compared > 100


check_scale_bar("italy.txt")
check_scale_bar("italy.txt", "--zoom", "30", "--seconds", "25")
check_scale_bar("samoa.txt")
check_scale_bar("spain.txt")

# Close-ups mustn't make a film larger. These limits are about the films' sizes on the whole globe.
assert len(film_of("italy.txt")) <= 5_831_828
assert len(film_of("overland.txt")) <= 36_060_360
assert b" km<" not in film_of("italy.txt", "--zoom", "1")
