# Reviews

## 8 January 2027, at 2e67396, after opening hours were added
**No bug found.** All of this was tried on the built program.

- **The log** matched a separate model word for word on 10,000 random trips, with opening hours,
  returns, ties, one-minute hops and offsets from -12:00 to +14:00.
- **The film.** 1,500 of those were played back from the SVG, at their own length or the shortest, for
  the calendar, the journal, the postmark and half a second in view for each hop. In every fifth frame,
  land stopped at the rim, and known inland and mid-ocean places were on land and sea. In 400 regional
  films, the scale bar matched the distances between towns, and the magnification glided.
- **In Chromium:** stills of six films, and names in eleven scripts, measured for overlaps.
- **Reading:** the counter's first and last minutes, wrong and misplaced `open` lines, odd dates, delays
  and coordinates, markup and control characters in names, and a file cut at every byte.
- **Saving:** `--out` on an itinerary, on both kinds of link to one, and on one saved during the run.
  Also a dangling link, a folder, a full device, and the program piped into itself.
- **Size:** 60 stops all over the world take 3 s and make 119 MB, which Chromium plays. With
  `--seconds 3600` they take 22 s and 1.7 GB of memory, and make 840 MB.

### For the owner to decide
Each of these was seen, and could be what you want.

1. **A card that came days early can be called late.** Rome has `open 09:00 17:00`, and she is there
   from 18:00 on 6 May to 08:00 on 7 May. The log says `The card waits in Rome: 3 days 7 hours early`,
   and then `The card is unclaimed in Rome: 1 hour late, with no next stop`. Nothing mentions the
   counter, so a reader can't tell why she didn't get it. This is the open question in NOTES.md, and any
   overnight stop can bring it about.
2. **She can still get the card at three in the morning, in a town that has hours.** She goes to Rome,
   Naples and Rome again, and only the second Rome has `open 09:00 17:00`. A card sent to the first
   lands at 03:00 during the second stay, and she gets it then. The ticket says that the first stop's
   hours count, but nothing warns the writer that two visits to one place disagree.
3. **The postmark can be dated the day before she collects the card.** She gets it as Sydney's counter
   opens, at 09:00 on 7 May (+10:00). The postmark says 6 May and the clock 23:00, both in UTC, and no
   line gives the local time. To a reader it can look as if the counter was open at night.
4. **`--out` replaces an itinerary that was saved as UTF-16,** and exits with 0. The program can't read
   such a file either, but in an editor its first word is `title`.
5. **An early card can be in her hand before the postmark shows.** If she gets it in the minute that
   she arrives, she holds it from "She reaches Rome". The postmark and "She gets the card" came a second
   later, or 11 seconds later with `--seconds 600`. The calendar shows the same minute throughout.
6. **A right-to-left mark shows as � in the log.** That's U+200F, which is invisible, and can come with
   a Hebrew or Arabic name that's pasted in.
