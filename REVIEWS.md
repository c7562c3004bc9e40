# Reviews

## 2027-01-09, at 6454f8d, after "Set clock"

**No bug found.** Tallies below are on time / uncertain / late / miscalled, and "the repair" is to
remove Public pool and State network.

### What was tried

All of it was on the built page, in Chromium.

- The ticket's six cases, which give its figures, and the cards at 360 and 1280 px.
- 34 random nights of 30 moves, each played with settings and again with plain polls. Of the 245
  presses, 128 set the clock, 8 stopped at a stamp and 109 had no majority. The two reports always
  had the same ranges and verdicts, no stamp ran backward, no other reading moved, each line in the
  logbook gave the amount that the card moved, and a rewind ended on the same page.
- Setting twice, just after a filing, after 300 Jumps and with every source removed. 300 extra
  filings, a long drag while playing, and leaving a drill and coming back.
- The docket's search and its pages across a rewind, an empty report, and the shortcut keys in a
  field, a list of choices and a receipt.

### For the owner to decide

README.md allows each of these, but each could hurt a filer or the technician. The worst is first.

1. **A misled review makes timely filings late, and the report gives no sign.** Blackout at
   00:00:20: repair and review, for 11 / 3 / 5 / 0. Press Lie on Roof GPS and Longwave radio, and
   review again: 8 / 1 / 10 / 4. Reyes v. Bright Dairy came at 23:59:59.440, and the first review
   called it on time. The report now says "Late", with Contradicted "No". Should an "on time" that a
   review gave be protected, as a first one is?
2. **A small shared lie survives an honest review.** Calm night at 23:59:50: drag Roof GPS, National
   lab and State network to +0.300 s. At 00:00:01, turn the three lies off and review. Hale v.
   Meridian Bank came at 23:59:59.940, but stays "Late", from 00:00:00.050 to 00:00:00.181, with
   Contradicted "No". The look back alone would have left it uncertain. Lies of 0.350 and 0.400 s do
   the same, and one of 0.450 s is noticed.
3. **The report doesn't say that a server was unsynchronized.** Conspiracy at 23:59:50: unplug
   Civil, repair, and review at the end. Civil stays misled and is skipped, so the timely Reyes and
   Hale are "Late". The page warns of both things, but the clerk just gets empty review columns.
4. **One filing is enough to defeat "Set clock"** (README.md's open question). Runaway clock at
   23:59:55: "File now" on Criminal, then "Set clock". It moves by 0.000 s and says why, and State v.
   Okafor is stamped 00:00:00.154, the receipt that the ticket set out to prevent. A drill's own
   filings do it too: Conspiracy at 23:59:59.500, repair and set Civil, and it's left 1.195 s ahead.
5. **A second honest review can unsettle a verdict.** Blackout at 00:00:01: repair and review, and
   State v. Okafor is on time. Review again at 00:00:20, as the page suggests, and it's uncertain.
6. **A press that changes nothing still drops the later moves, with no undo.** Blackout at 23:59:00:
   repair, and the night ends 12 / 2 / 5 / 0. Wind back to 23:58:50 and press "Set clock", which is
   refused. The repair is gone, and the night ends 8 / 9 / 2 / 0. The logbook does warn of it.
7. **A move at 23:56:00 can't be wound back,** as in the ticket's first case, since no time is
   earlier. Only starting the drill over undoes it.

Also noticed: at 320 px the cards fit, but the rows under "Time sources" make the page 327 px wide.
