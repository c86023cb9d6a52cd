# Reviews

## 8 January 2027, at 2e67396, after opening hours were added
**No bug found.** All of this was tried on the built program.

- **The log** matched a separate model word for word on 10,000 random trips, with opening hours,
  returns, ties, one-minute hops and offsets from -12:00 to +14:00.
- **The film.** 1,500 of those were played back from the SVG, at their own length or the shortest, for
  the calendar, the journal, the postmark and half a second in view for each hop. In every fifth frame,
  land stopped at the rim, and known inland and mid-ocean places were on land and sea. In 400 regional
  films, the scale bar matched the distances between towns, and the magnification glided.
- **In Chromium:** stills of six films, and names in eleven scripts, measured for overlaps.
- **Reading:** the counter's first and last minutes, wrong and misplaced `open` lines, odd dates, delays
  and coordinates, markup and control characters in names, and a file cut at every byte.
- **Saving:** `--out` on an itinerary, on both kinds of link to one, and on one saved during the run.
  Also a dangling link, a folder, a full device, and the program piped into itself.
- **Size:** 60 stops all over the world take 3 s and make 119 MB, which Chromium plays. With
  `--seconds 3600` they take 22 s and 1.7 GB of memory, and make 840 MB.

### For the owner to decide
Each of these was seen, and could be what you want.

1. **A card that came days early can be called late.** Rome has `open 09:00 17:00`, and she is there
   from 18:00 on 6 May to 08:00 on 7 May. The log says `The card waits in Rome: 3 days 7 hours early`,
   and then `The card is unclaimed in Rome: 1 hour late, with no next stop`. Nothing mentions the
   counter, so a reader can't tell why she didn't get it. This is the open question in NOTES.md, and any
   overnight stop can bring it about.
2. **She can still get the card at three in the morning, in a town that has hours.** She goes to Rome,
   Naples and Rome again, and only the second Rome has `open 09:00 17:00`. A card sent to the first
   lands at 03:00 during the second stay, and she gets it then. The ticket says that the first stop's
   hours count, but nothing warns the writer that two visits to one place disagree.
3. **The postmark can be dated the day before she collects the card.** She gets it as Sydney's counter
   opens, at 09:00 on 7 May (+10:00). The postmark says 6 May and the clock 23:00, both in UTC, and no
   line gives the local time. To a reader it can look as if the counter was open at night.
4. **`--out` replaces an itinerary that was saved as UTF-16,** and exits with 0. The program can't read
   such a file either, but in an editor its first word is `title`.
5. **An early card can be in her hand before the postmark shows.** If she gets it in the minute that
   she arrives, she holds it from "She reaches Rome". The postmark and "She gets the card" came a second
   later, or 11 seconds later with `--seconds 600`. The calendar shows the same minute throughout.
6. **A right-to-left mark shows as � in the log.** That's U+200F, which is invisible, and can come with
   a Hebrew or Arabic name that's pasted in.

## 8 January 2027, at c0a90c5, where the review above didn't look
**No bug found.** All of this was tried on the built program, except as the first line says.

- **The camera,** in a scratch copy that prints each frame's view in place of the SVG. A separate model
  checked every frame of 10,000 trips of up to 60 stops, with poles, longitude 180, returns and hops
  from under 100 meters to nearly half way round, at six values of `--zoom` and many lengths. It checked
  the glide, the ground's speed, the three-second hold, how close hops and rests are, that each hop is
  seen, and the closing view. Four endings were like item 5 below, and nothing else broke a rule.
- **Hours change nothing else.** On 310 trips with no `open`, the film was the same, byte for byte, as
  from 4152cca, before the ticket, and as with `open 00:00 23:59` at every stop. `--zoom 1` left the
  calendar, journal, postmark and ruler the same. With hours, the ruler's wedges matched the log.
- **The land** kept its fill in 1,982 close-ups of a town on a corner of a coast, or exactly opposite one.
- **Real cities:** the names' places in every frame of 600 trips, and the endings of 401 that only just
  fit on one side of the globe. Six films were looked at in Chromium, in their third loop.
- **The calendar's page** in the years 0, 1, 1582, 1969 and 9999, and around leap days.
- **The command:** odd values of each option, closed standard streams, CRLF, file names that are long or
  aren't UTF-8, and town names with characters that XML forbids.
- **Saving:** a file's permissions, a named pipe, a limit on file size, four runs saving to one file at
  once, and a run killed as it starts to save. The file was always the old one or a whole new one.

### For the owner to decide
Each of these was seen in the built program, and could be what you want.

1. **The card can miss her in Rome while she is in Rome.** She goes to Rome (`at 41.90 12.50`), Naples
   and Rome again (`at 41.90 12.49`). The log says `She reaches Rome`, and next
   `The card misses her in Rome: 5 days 8 hours late, on to Naples`. NOTES.md says that only coordinates
   count, but nothing warns a writer who has looked one town up twice.
2. **Half a position can be taken for a whole one.** In italy.txt, give Rome `at 41,90`, which is its
   latitude with a decimal comma, and no longitude. It exits with 0, and draws Rome in western China,
   at 41 north and 90 east. README.md doesn't say that a comma may part the two numbers.
3. **The last frame can leave her last stop unnamed, with another town's name beside her.** The card is
   from Lima, and she goes to Naples, Budapest, Lisbon, Istanbul, Prague, Munich, Madrid, Amsterdam and
   Berlin. There's no room for "Berlin", and "Budapest" is just to the right of her dot, so she seems
   to be there. Her last stop had no name in 7 of the 600 trips.
4. **Names flicker while the map glides.** In spain.txt, from 28.3 seconds, "Avila" changes sides, goes
   or comes back seven times in a second. In the worst of the 600 trips, a name did so twelve times.
   No rule says that a name has to keep its side.
5. **A journey that only just fits within 85 degrees can end with a town hidden.** The card is from
   Cairo (30.04 31.24), and she goes to Mexico City (19.43 -99.13) and Sydney (-33.87 151.21). All are
   within 84.84 degrees of one point, but the last frame has no Cairo. NOTES.md counts its 85 degrees
   from a view that's only "roughly centered", and the ticket asked for 70. It wasn't seen below 84.7.
6. **Over a pole, a close-up spins half way round in about a second.** On a hop from `88 0` to `88 180`,
   a town's dot moves 50 pixels a frame. README.md says that the map swings round, and the limit of 40
   pixels is only for the ground at the center.
