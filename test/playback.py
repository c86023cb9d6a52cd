#!/usr/bin/env python3
"""Plays the built program's SVG frame by frame, and checks what a viewer would see."""
import math
import os
import re
import subprocess
import xml.etree.ElementTree as ET
from datetime import datetime, timezone

from helpers import SVG, value

# A hop of one minute, a stay of two years, the date line, a pole and a pair of exact opposites.
STOPS = [
    ("Madrid", "40.4 -3.7", "3d", "2027-03-01 10:00 +01:00", "2027-03-02 10:00 +01:00"),
    ("Toledo", "39.9 -4", "800d", "2027-03-02 10:01 +01:00", "2029-03-02 08:00 +01:00"),
    ("Weber", "-39.9 176", "9d", "2029-03-03 23:00 +13:00", "2029-03-10 10:00 +13:00"),
    ("Hilo", "19.7 -155.1", "2d", "2029-03-09 19:45 -10:00", "2029-05-12 08:00 -10:00"),
    ("Pole", "90 0", "1h", "2029-06-01 00:00 +00:00", "2029-06-02 00:00 +00:00"),
]
TRIP = "postcard Lima\nat -12 -77\nposted 2027-03-01 09:00 -05:00\n" + "".join(
    "stop {}\nat {}\nmail {}\narrive {}\nleave {}\n".format(*stop) for stop in STOPS
)


def true_time(text):
    return datetime.strptime(text, "%Y-%m-%d %H:%M %z")


def shown(root, progress):
    """Returns each element that's shown, with its classes and the position of its sprite."""
    found = []
    for group in root.findall(SVG + "g[@display]"):
        if value(group, "display", progress) != "none":
            at = tuple(map(float, re.findall(r"[-\d.]+", value(group, "transform", progress))))
            for part in group.iter():
                found.append(((part.get("class") or part.get("href") or "").split(), part, at))
    return found


def named(picture, name):
    return [(part, at) for classes, part, at in picture if classes[:1] == [name]]


def read_calendar(picture):
    [(month, _)], [(hour, _)], [(minute, _)], [(weekday, _)], [(_, (x, y))] = (
        named(picture, name) for name in ["month", "hour", "minute", "weekday", "today"]
    )
    [day] = [
        day.text
        for day, _ in named(picture, "day")
        if math.dist((float(day.get("x")), float(day.get("y"))), (x, y)) < 10
    ]
    now = datetime.strptime(f"{day} {month.text} {hour.text}:{minute.text}", "%d %B %Y %H:%M")
    assert now.strftime("%A") == weekday.text
    return now.replace(tzinfo=timezone.utc)


def corners(path):
    for line in path.split("M")[1:]:
        numbers = [int(number) / 4 for number in re.findall(r"-?\d+", line)]
        x = y = 0
        for step_x, step_y in zip(numbers[::2], numbers[1::2]):
            x, y = x + step_x, y + step_y
            yield x, y


def check_nothing_leaves_the_disk(root, progress):
    sea = root.find(SVG + "circle[@class='sea']")
    center = float(sea.get("cx")), float(sea.get("cy"))
    for name in ["land", "grid", "date-line", "her-trail", "card-trail"]:
        paths = [value(path, "d", progress) for path in root.find(f"{SVG}g[@class='{name}']")]
        for corner in corners("".join(path for path in paths if path != "M0 0")):
            assert math.dist(corner, center) < float(sea.get("r")) + 0.2, (name, corner)


def main():
    film = subprocess.run([os.environ["PROGRAM"]], input=TRIP.encode(), capture_output=True, check=True)
    root = ET.fromstring(film.stdout)
    [length] = {element.get("dur") for element in root.iter() if element.get("dur")}
    frames = round(float(length.rstrip("s")) * 25)
    stays = [(name, true_time(arrive), true_time(leave)) for name, _, _, arrive, leave in STOPS]
    calendar, told = [], []
    for frame in range(frames):
        progress = (frame + 0.5) / frames
        picture = shown(root, progress)
        now = read_calendar(picture)
        calendar.append(now)
        if frame % 20 == 0:
            check_nothing_leaves_the_disk(root, progress)

        entries = named(picture, "headline")
        newest = max(entries, key=lambda entry: entry[1][1])[0].text if entries else None
        if newest and (not told or told[-1][0] != newest):
            told.append((newest, frame))

        # The calendar has no seconds, so in the minute that she leaves she may have set off.
        for name, arrive, leave in stays:
            if arrive <= now < leave:
                towns = [at for town, at in named(picture, "town") if town.text == name]
                if towns:
                    assert [at for _, at in named(picture, "#traveler")] == towns, now

        is_delivered = any(headline.startswith("She gets") for headline, _ in told)
        assert len(named(picture, "postmark")) == is_delivered, now
        if is_delivered:
            assert not named(picture, "#card")
            [(_, hers)], [(_, cards)] = named(picture, "#traveler"), named(picture, "#card-in-hand")
            assert hers == cards

    assert calendar == sorted(calendar)
    expected = [(f"She reaches {name}", arrive) for name, arrive, _ in stays]
    expected += [(f"She leaves {name}", leave) for name, _, leave in stays]
    expected += [
        ("The card is posted in Lima", true_time("2027-03-01 14:00 +00:00")),
        ("The card misses her in Madrid", true_time("2027-03-04 14:00 +00:00")),
        ("The card misses her in Toledo", true_time("2029-05-12 14:00 +00:00")),
        ("The card misses her in Weber", true_time("2029-05-21 14:00 +00:00")),
        ("The card misses her in Hilo", true_time("2029-05-23 14:00 +00:00")),
        ("The card waits in Pole", true_time("2029-05-23 15:00 +00:00")),
        ("She gets the card in Pole", true_time("2029-06-01 00:00 +00:00")),
    ]
    seen = [(headline, calendar[frame]) for headline, frame in told]
    assert seen == sorted(expected, key=lambda event: event[1]), seen
    assert all(later - earlier >= 25 for (_, earlier), (_, later) in zip(told, told[1:]))


main()
