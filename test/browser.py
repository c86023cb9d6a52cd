#!/usr/bin/env python3
"""Opens films in Chromium, and measures their words with a real font."""
import json
import os
import re
import shutil
import subprocess
import sys
from pathlib import Path

from helpers import EXAMPLES

NAMES = [
    "MOMBASA–MOSCOW–HAMMAMET–KATHMANDU",
    "Llanfairpwllgwyngyllgogerychwyrndrobwllllantysiliogogogoch",
    "ЮЖНО-САХАЛИНСК — МОСКВА — ШЫМКЕНТ",
    "W" * 20,
    "東京" * 15,
    "🌍✈️" * 15,
]

TRIP = """
title {name}
postcard {name}
  at     10 -80
  posted 2027-03-02 09:00 +00:00
stop {name}
  at     -20 75
  mail   4d
  arrive 2027-03-01 14:00 +00:00
  leave  2027-03-03 14:00 +00:00
stop {name}
  at     0 0
  mail   4d
  arrive 2027-03-04 14:00 +00:00
"""

# Pauses the film every fifth frame, and leaves what it finds as the page's only text.
SCRIPT = """<script>
onload = () => setTimeout(() => {
  const film = document.querySelector("svg"), flaws = new Set();
  const frames = parseFloat(film.querySelector("animate").getAttribute("dur")) * 25;
  const shown = (selector) => [...film.querySelectorAll(selector)]
    .map((element) => [element, element.getBoundingClientRect()])
    .filter(([, box]) => box.width > 0);
  const overlap = (a, b) => a.left < b.right && b.left < a.right && a.top < b.bottom && b.top < a.bottom;
  let measured = 0;
  film.pauseAnimations();
  for (let frame = 0; frame < frames; frame += 5) {
    film.setCurrentTime((frame + 0.5) / 25);
    for (const text of film.querySelectorAll("text")) {
      const { left, right, width } = text.getBoundingClientRect();
      if (width == 0) continue;
      measured += 1;
      if (left < 10 || right > 1270) flaws.add(`off the paper: ${text.textContent}`);
      if (text.closest(".postmark") && text.getBBox().width > 196) {
        flaws.add(`wider than the postmark: ${text.textContent}`);
      }
    }

    const names = shown("text.town"), dots = shown("use[href='#town']");
    const isEnding = frame >= frames - 50;
    const markers = isEnding ? shown("use[href='#traveler'], g > use[href^='#card']") : [];
    for (const [i, [name, box]] of names.entries()) {
      for (const [, other] of [...names.slice(0, i), ...dots, ...markers]) {
        if (overlap(box, other)) flaws.add(`${name.textContent} overlaps something at ${frame}`);
      }
    }
  }
  document.body.textContent = JSON.stringify({ measured, flaws: [...flaws] });
});
</script>"""


def flaws_in(trip, seconds):
    command = [os.environ["PROGRAM"], "--seconds", str(seconds)]
    film = subprocess.run(command, input=trip.encode(), capture_output=True, check=True)
    head = "<meta charset='utf-8'><style>body { margin: 0 } svg { width: 1280px }</style>" + SCRIPT
    page = Path("page.html").absolute()
    page.write_bytes(head.encode() + film.stdout)

    # Chromium's own sandbox won't start in a container, and it opens nothing but this page.
    options = ["--headless", "--no-sandbox", "--user-data-dir=profile", "--virtual-time-budget=100"]
    browser = subprocess.run(
        ["chromium", *options, "--dump-dom", page.as_uri()], capture_output=True, check=True, timeout=120
    )
    report = json.loads(re.search(r"<body>(.*)</body>", browser.stdout.decode())[1])
    assert report["measured"] > 0
    return report["flaws"]


if not shutil.which("chromium"):
    Path(os.environ["SKIP_FILE"]).write_text("Chromium isn't installed")
    sys.exit()

flaws = [flaw for name in NAMES for flaw in flaws_in(TRIP.format(name=name), 12)]
flaws += flaws_in((EXAMPLES / "overland.txt").read_text(), 100)
flaws += flaws_in((EXAMPLES / "berlin.txt").read_text(), 40)
assert not flaws, "\n".join(flaws)
