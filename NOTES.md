# Notes

## Rules that must always hold
1. Events appear in true time order, even across the date line, and none is left out.
2. The card is delivered only when it and the traveler are in the same place, and never at a counter
   that's shut. A stop with no `open` line never shuts.
3. A card that misses her goes on to the stop after that one, however far ahead she is, and takes just
   the mailing delay to get there.
4. There is one calendar, which is UTC's. It never runs backward, and the whole picture shows the time
   that it shows.
5. However brief a hop is, hers or the card's, it gets at least a second of the film, and is in view
   for at least half a second.
6. Every route is the shortest arc over the globe.
7. Nothing shows through the back of the globe, and no land or line spills past the rim.
8. No run changes a file that counts as an itinerary, by the rule in README.md. That doesn't cover the
   shell's `>` and `>>`, or another program that saves during the final write.
9. The last frame leaves out no part of either trail, and no town's dot, that's on the near side.
10. A close-up never loses her or the card: whichever is due to be drawn is in view.
11. All of a frame's map has one scale, and the scale bar tells the truth about it.
12. No name covers a dot or another name, even if that leaves more names out. In the last two seconds,
    none lies under a marker.

## Other rules that a user would notice

### The itinerary and the output
- An itinerary may start with two byte order marks, both to be read and to be safe from `--out`.
- Two stops are the same place if their coordinates agree to a millionth of a degree. Names don't count.
- Namesakes that are too near each other are reported at the later stop's `at` line. Longitudes are
  compared the short way round, and a pole's as it's written. The sender's name isn't compared.
- Dates are Gregorian, in the years 0 to 9999. A card that would still be in the mail after that, or
  behind a shut counter, is reported as a mistake.
- Trips of up to about 60 stops are the ones that matter. Longer ones are accepted, and may be large
  and slow.
- `--out` refuses a file that it can't read, unless it's empty, since that may be an itinerary. It also
  refuses the pipe or device that's named as the input.

### The chase
- A stay includes its first minute and its last, so she gets a card that lands just as she leaves.
- If the card lands in a place that she has come back to, she gets it there, by the hours and the offset
  of the stop that it was sent to. If she isn't back yet, it's forwarded at once, even from a shut counter.
- The card can't be delivered while it's in the mail, even if she is in the town where it was posted.

### The map
- The calendar stands still for 2 seconds before the first event and 5 after the last.
- She isn't drawn before her first arrival or after her last departure, nor is the card before it's
  posted. Once she has the card, it travels with her, and the film goes on to the end of her trip.
- Markers, dots, names and ripples are drawn only for places in view, which means on the near side and
  inside the rim. They and the lines' widths aren't magnified.
- A trail shows its latest 16 legs, and their towns, until the closing view.
- Between exactly opposite places, the arc goes over the North Pole. From pole to pole it follows
  Greenwich's meridian.
- The film opens on the whole globe, turning, for half a second. That shrinks to a sixth of a second if
  the first hop couldn't otherwise be shown close enough.
- Until the closing view, the whole globe settles where both are in view, when they're within a quarter
  of the way round. Farther apart, it favors whoever has an event within half a second, or else the one
  who is moving. If both are moving, it favors the one with the nearer event. If their hops start and
  end in the very same minutes, it follows hers, and the card may be seen only at each end.

### Close-ups
- Up to the last event, a close-up holds both ends of any leg that either is traveling, and keeps a
  fifth of the radius free for the markers. The whole globe shows if what has to be held doesn't fit, or
  would be magnified less than 1.25 times, or for less than four seconds.
- During a hop, the map is at least half as close as could hold all that for four seconds on either
  side. For a very short hop that's half of `--zoom`, and it goes on to `--zoom` itself if it has the
  time. While neither travels, it's no closer than the shorter of the legs before and after allows.
- The map may close in soon after it has pulled back, since the three seconds' hold is counted from
  closing in. That hold and the limits on the map's speed apply at any `--seconds`.
- The scale bar shows a round number of kilometers, true at the center to within 2%.
- Any magnification at all is a close-up, so even 1.1 times isn't shaded like a ball. The shading fades
  for a fifth of a second on either side.

### The closing view
- It begins just over half a second after the last event, at any `--seconds`, and both trails become
  whole then. The card's has only the legs that it made by mail.
- A close-up leaves room for the markers. A journey that's too wide for that ends on the whole globe.
- If some point is within 70 degrees of all the towns, the whole globe shows them all, roughly
  centered. So it does for a wider journey, if none is then more than 85 degrees from the center.
- Otherwise it keeps her last stop within 60 degrees of the center, and looks for the most towns within
  85. If that's fewer than are in view already, the globe doesn't turn. A place counts once, however
  often it's visited.

### Names
- A name goes to the right of its dot, to the left, below or above, and is left out if none of those is
  free. A side with another dot in between is the last resort. Until the closing view, a marker may pass
  over a name. From then on a name keeps out from under the markers, and needn't keep farther away.
- A name that has appeared, gone or changed sides within the last second chooses first, and leaving the
  view counts as going. After those, the latest towns on each trail choose first.
- The last two seconds choose afresh, so a name may jump as they begin. Her last stop chooses first, and
  is named whenever its dot is in view. With no free side, its name goes in free space nearby, which can
  be past the rim, but not on the calendar or the ruler. Other names keep off both the name and its
  line, and are left out if they must be.
- A name that's too long for its space is made smaller, and isn't cut off. Its width is estimated from
  its letters, so a font much wider than Liberation Serif could still overflow.
