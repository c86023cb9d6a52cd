"""What several of the scripts share."""
import bisect
from datetime import datetime, timedelta
from pathlib import Path

EXAMPLES = Path(__file__).resolve().parent.parent / "examples"
SVG = "{http://www.w3.org/2000/svg}"


def local_time(hours):
    """Returns the time that's this many hours into 2027, as an itinerary has it."""
    return f"{datetime(2027, 1, 1) + timedelta(hours=hours):%Y-%m-%d %H:%M} +00:00"


def value(element, name, progress):
    """Returns what a viewer uses for an attribute, once this share of the film has gone by."""
    for child in element:
        if child.get("attributeName") == name:
            times = [float(time) for time in child.get("keyTimes").split(";")]
            return child.get("values").split(";")[bisect.bisect_right(times, progress) - 1]
    return element.get(name)
