# Notes

## Open questions about the spec
- **What if the card gets to a stop before she does?** It waits there for her. She is on her way,
  so that stop is still "her next stop". Sending it on would make it run away from her.
- **Which is "her next stop" when she is several stops ahead?** The one after the stop where the card
  missed her. That's the forwarding address she left, and the only leg with a mailing delay.
- **What if the card lands in the very minute that she leaves?** She gets it. A stay includes its
  first minute and its last.
- **Whose calendar is the one calendar?** UTC's, since a local date runs backward at the date line.
- **Should the globe zoom in on a hop of a few miles?** It doesn't, so such a hop shows in the events
  and on the ruler, but hardly on the map.
- **Should the last frame show the whole journey?** A trail has only its latest 16 legs. With all of
  them, the file would grow with the square of the trip.
- **Should two who are far apart both be kept in view, near the rim?** The globe shows one of them
  well instead. If their hops start and end in the very same minutes, it follows hers, and the card
  may be seen only at each end.

## Rules that must always hold
1. Events appear in true time order, even across the date line, and none is left out.
2. The card is delivered only when it and the traveler are in the same place.
3. A card that misses her goes on to her next stop, and takes just the mailing delay to get there.
4. There is one calendar. It never runs backward, and the whole picture shows the time that it shows.
5. However brief a hop is, hers or the card's, it gets at least a second of the film, and is in view
   for at least half a second.
6. Every route is the shortest arc over the globe.
7. Nothing shows through the back of the globe.
8. No run changes a file that counts as an itinerary, by the rule in README.md.

## Other rules that a user would notice
- Two stops are the same place if their coordinates agree to a millionth of a degree. Names don't count.
- If the card lands in a place that she has come back to, she gets it there. If she isn't back yet, it's
  forwarded as usual.
- The card can't be delivered while it's in the mail, even if she is in the town where it was posted.
- Within one minute, she arrives first, then the card's events happen, and then she leaves.
- Dates are Gregorian, in the years 0 to 9999. A card that would still be in the mail after that is
  reported as a mistake.
- `--out` also refuses a file that it can't read, unless it's empty, since that may be an itinerary.
  Nor can it be the pipe or device that's named as the input. A run that fails leaves the old file as
  it was.
- An itinerary may start with two byte order marks, both to be read and to be safe from `--out`.
- Between exactly opposite places, the arc goes over the North Pole. From pole to pole it follows
  Greenwich's meridian.
- She isn't drawn before her first arrival or after her last departure, nor is the card before it's
  posted. Once she has the card, it travels with her, and the film goes on to the end of her trip.
- The globe settles where both are in view, when they're within a quarter of the way round. Farther
  apart, it favors whoever has an event within half a second, or else the one who is moving. If both
  are moving, it favors the one with the nearer event.
- A trail shows its latest 16 legs, and their towns. Where names would overlap, the latest towns
  keep theirs.
- The calendar stands still for 2 seconds before the first event and 5 after the last, and for at
  least a second between two events in the same minute.
- A name that's too long for its space is made smaller, and isn't cut off. Its width is estimated from
  its letters, so a font much wider than Liberation Serif could still overflow.
