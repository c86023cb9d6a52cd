# Notes

## Open questions about the spec
- **Should other names keep away from her marker in the last two seconds?** They're taken to give way
  only to her last stop's name and its line. So in berlin.txt, "Berlin" is on a line below her, and
  "Budapest" is still to her right, above its own dot. Clearing that space would leave out more names.

The owner has settled these:
- A card that gets to a stop before she does waits there for her.
- A late card goes to the stop after the one where it missed her, however far ahead she is.
- If the card lands in the very minute that she leaves, she gets it. A stay includes its first minute
  and its last.
- If she leaves before the counter opens, the card waits for it to open, and misses her then.
- Two visits to one place may have different hours.
- The one calendar is UTC's, and so is the postmark's date.
- When the two are far apart, the globe shows one well. If their hops start and end in the very same
  minutes, it follows hers, and the card may be seen only at each end. The camera's rule and rule 5
  stand as worded below, up to the closing view.
- Trips of up to about 60 stops are the ones that matter. Longer ones may be large and slow, and get
  no new limit.
- The shell's `>` and `>>`, and another program that saves during the final write, are outside rule 8.
- No name may cover a dot, even if that leaves more names out.
- For a very short hop, "half as close … within the limit" is half of the limit. The map goes on to
  the limit itself wherever it has the time.
- The map may close in soon after it has pulled back. The three seconds are counted from closing in to
  pulling back.
- Any magnification at all is a close-up, so even 1.1 times isn't shaded.

## Rules that must always hold
1. Events appear in true time order, even across the date line, and none is left out.
2. The card is delivered only when it and the traveler are in the same place.
3. A card that misses her goes on to her next stop, and takes just the mailing delay to get there.
4. There is one calendar. It never runs backward, and the whole picture shows the time that it shows.
5. However brief a hop is, hers or the card's, it gets at least a second of the film, and is in view
   for at least half a second.
6. Every route is the shortest arc over the globe.
7. Nothing shows through the back of the globe, and no land or line spills past the rim.
8. No run changes a file that counts as an itinerary, by the rule in README.md.
9. The last frame leaves out no part of either trail, and no town's dot, that's on the near side.
10. A close-up never loses her or the card: whichever is due to be drawn is in view.
11. All of a frame's map has one scale, and the scale bar tells the truth about it.
12. No name covers a dot or another name. In the last two seconds, none lies under a marker.
13. She never gets the card at a counter that's shut.
14. A stop with no `open` line never shuts, so opening hours change nothing in the film or the log of an
    itinerary that has none.

## Other rules that a user would notice
- Two stops are the same place if their coordinates agree to a millionth of a degree. Names don't count.
- Namesakes that are too near each other are reported at the later stop's `at` line. Longitudes are
  compared the short way round, and a pole's as it's written. The sender's name isn't compared.
- If the card lands in a place that she has come back to, she gets it there, by the hours and the offset
  of the stop that it was sent to. If she isn't back yet, it's forwarded at once, even from a shut counter.
- The card can't be delivered while it's in the mail, even if she is in the town where it was posted.
- Within one minute, she arrives first, then the card's events happen, and then she leaves.
- Dates are Gregorian, in the years 0 to 9999. A card that would still be in the mail after that, or
  behind a shut counter, is reported as a mistake.
- `--out` also refuses a file that it can't read, unless it's empty, since that may be an itinerary.
  Nor can it be the pipe or device that's named as the input. A run that fails leaves the old file as
  it was.
- An itinerary may start with two byte order marks, both to be read and to be safe from `--out`.
- Between exactly opposite places, the arc goes over the North Pole. From pole to pole it follows
  Greenwich's meridian.
- She isn't drawn before her first arrival or after her last departure, nor is the card before it's
  posted. Once she has the card, it travels with her, and the film goes on to the end of her trip.
- "In view" means on the near side and inside the rim. Markers, dots, names and ripples are drawn
  only for places in view. They and the lines' widths aren't magnified.
- The film opens on the whole globe, turning, for half a second. That shrinks to a sixth of a second if
  the first hop couldn't otherwise be shown close enough.
- Up to the last event, a close-up holds her and the card, whichever are drawn, and both ends of any
  leg that either is traveling. When those don't fit, the whole globe shows. So it does if they'd be
  magnified less than 1.25 times, or for less than four seconds. A fifth of the radius is kept free
  for the markers.
- During a hop, the map is at least half as close as could hold all that for four seconds on either
  side, within `--zoom`. While neither travels, it's no closer than the shorter of the legs before and
  after allows.
- Between frames, the magnification changes by at most a tenth, and the ground at a close-up's center
  moves at most 40 pixels. Until the closing view, it never pulls back within three seconds of closing
  in. All of this holds at any `--seconds`.
- From twice magnified, a scale bar shows a round number of kilometers, true at the center to within
  2%. A close-up isn't shaded like a ball, and the shading fades for a fifth of a second on either side.
- The whole globe settles where both are in view, when they're within a quarter of the way round.
  Farther apart, it favors whoever has an event within half a second, or else the one who is moving.
  If both are moving, it favors the one with the nearer event.
- A trail shows its latest 16 legs, and their towns, until the closing view.
- A name goes to the right of its dot, to the left, below or above, and is left out if none of those
  is free. The latest towns on each trail choose first. A side with another dot in between is the last
  resort. Until the closing view, a marker may pass over a name. The next two rules come before this.
- For a second after a name has appeared, gone or changed sides, it can only keep its side or go. Such
  names choose before all others. Leaving the view counts as going. The last two seconds choose afresh,
  so a name may jump as they begin.
- In the last two seconds, her last stop is named whenever its dot is in view. With no free side, the
  name goes in free space nearby, with a thin line to its dot. That can be past the rim, but not on the
  calendar or the ruler. Other names keep off both the name and its line, and are left out if they must.
- The closing view begins just over half a second after the last event, at any `--seconds`. Both
  trails become whole, with a dot for each town. The card's has only the legs that it made by mail.
  The map glides there, and stands still for the last two seconds.
- The closing view comes as close as it can with both whole trails in view, and room for the markers.
  A journey that's too wide for that ends on the whole globe, by the next two rules.
- If some point is within 70 degrees of all the towns, the closing view shows them all, roughly
  centered. So it does for a wider journey, if none is then more than 85 degrees from the center.
- Otherwise it keeps her last stop within 60 degrees of the center, and looks for the most towns within
  85. If that's fewer than are in view already, the globe doesn't turn. A place counts once, however
  often it's visited.
- The file's size doesn't grow with the square of the trip.
- The calendar stands still for 2 seconds before the first event and 5 after the last, and for at
  least a second between two events in the same minute.
- A name that's too long for its space is made smaller, and isn't cut off. Its width is estimated from
  its letters, so a font much wider than Liberation Serif could still overflow.
