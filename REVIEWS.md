# Reviews

## 2027-01-09, at 6454f8d, after "Set clock"

**No bug found.** Tallies below are on time / uncertain / late / miscalled, and "the repair" is to
remove Public pool and State network.

### What was tried

All of it was on the built page, in Chromium.

- The ticket's six cases, which give its figures, and the cards at 360 and 1280 px.
- 34 random nights of 30 moves, each played with settings and again with plain polls. Of the 245
  presses, 128 set the clock, 8 stopped at a stamp and 109 had no majority. The two reports always
  had the same ranges and verdicts, no stamp ran backward, no other reading moved, each line in the
  logbook gave the amount that the card moved, and a rewind ended on the same page.
- Setting twice, just after a filing, after 300 Jumps and with every source removed. 300 extra
  filings, a long drag while playing, and leaving a drill and coming back.
- The docket's search and its pages across a rewind, an empty report, and the shortcut keys in a
  field, a list of choices and a receipt.

### For the owner to decide

README.md allows each of these, but each could hurt a filer or the technician. The worst is first.

1. **A misled review makes timely filings late, and the report gives no sign.** Blackout at
   00:00:20: repair and review, for 11 / 3 / 5 / 0. Press Lie on Roof GPS and Longwave radio, and
   review again: 8 / 1 / 10 / 4. Reyes v. Bright Dairy came at 23:59:59.440, and the first review
   called it on time. The report now says "Late", with Contradicted "No". Should an "on time" that a
   review gave be protected, as a first one is?
2. **A small shared lie survives an honest review.** Calm night at 23:59:50: drag Roof GPS, National
   lab and State network to +0.300 s. At 00:00:01, turn the three lies off and review. Hale v.
   Meridian Bank came at 23:59:59.940, but stays "Late", from 00:00:00.050 to 00:00:00.181, with
   Contradicted "No". The look back alone would have left it uncertain. Lies of 0.350 and 0.400 s do
   the same, and one of 0.450 s is noticed.
3. **The report doesn't say that a server was unsynchronized.** Conspiracy at 23:59:50: unplug
   Civil, repair, and review at the end. Civil stays misled and is skipped, so the timely Reyes and
   Hale are "Late". The page warns of both things, but the clerk just gets empty review columns.
4. **One filing is enough to defeat "Set clock"** (README.md's open question). Runaway clock at
   23:59:55: "File now" on Criminal, then "Set clock". It moves by 0.000 s and says why, and State v.
   Okafor is stamped 00:00:00.154, the receipt that the ticket set out to prevent. A drill's own
   filings do it too: Conspiracy at 23:59:59.500, repair and set Civil, and it's left 1.195 s ahead.
5. **A second honest review can unsettle a verdict.** Blackout at 00:00:01: repair and review, and
   State v. Okafor is on time. Review again at 00:00:20, as the page suggests, and it's uncertain.
6. **A press that changes nothing still drops the later moves, with no undo.** Blackout at 23:59:00:
   repair, and the night ends 12 / 2 / 5 / 0. Wind back to 23:58:50 and press "Set clock", which is
   refused. The repair is gone, and the night ends 8 / 9 / 2 / 0. The logbook does warn of it.
7. **A move at 23:56:00 can't be wound back,** as in the ticket's first case, since no time is
   earlier. Only starting the drill over undoes it.

Also noticed: at 320 px the cards fit, but the rows under "Time sources" make the page 327 px wide.

## 2027-01-09, at 59d6e49, a second look

**Two bugs found,** one on touch screens and one in the logbook. No reading, range or verdict was
wrong for the moves that the page had recorded. Tallies and "the repair" are as above.

### Bugs

1. **On a phone, a swipe to scroll can inject a fault and lose your later moves.**
   - *Input:* Chromium with touch emulated, at 390 × 800. Blackout at 23:59:00: make the repair, and
     press "Back 10 seconds". Put a finger on Civil's Drift slider, 30% of the way along and clear
     of its handle, and swipe straight up to scroll the page.
   - *Right answer:* the page scrolls, and the night still ends 12 / 2 / 5 / 0. README.md says that
     later moves are played again "until you make a new one", and scrolling isn't a move. Each
     card's slider is 245 px wide, and lies on the way down to the sources and the verdicts.
   - *What it did:* the page scrolled, but Civil's drift also went from +3 to −2 ms/s, and both
     removals were dropped, with no notice and no undo. The night ended 8 / 9 / 2 / 0. The drift
     changes without a rewind too.
   - A swipe that starts just off the middle of Roof GPS's handle also loses the repair, and logs a
     lie of +0.050 s. One on the timeline moves the night. One on the rest of a source's track just
     scrolls, as it should. A bare slider in Chromium moves this way too. No real phone was tried.
2. **After a rewind, the logbook leaves out a lie that's about to miscall filings.**
   - *Input:* Calm night at 23:59:50: press Lie on National lab and State network. At 23:59:59, drag
     Roof GPS to +1.200 s. At 00:00:01, drag it back to 0. Wind back to 23:59:55.
   - *Right answer:* the moves that "will play again" include "23:59:59 Roof GPS lies by +1.200 s",
     as the logbook did before the rewind. README.md says that it lists a drag "where it ended, and
     wherever it stood when a filing came", and seven filings come between these two drags.
   - *What it did:* it listed only "00:00:01 Roof GPS tells the truth again." The unlisted lie was
     still played, and the night ended 9 / 0 / 10 / 4. Without it, it ends 12 / 2 / 5 / 0.

### What was tried

All of it was on the built page, in Chromium.

- 40 random nights of 40 moves and seeks, against a separate model with exact fractions that counts
  the votes by brute force. It took only the sources' jitter from the page. All agreed: the cards,
  the tally and one server's bars and standings after every step, 40 reports and 200 receipts.
- Real mouse, touch and key events: drags, swipes, clicks held while playing, keys with modifiers,
  a held key, and keys while a slider has the focus. The sliders across rewinds and drills.
- The docket's sorts, columns and odd searches, and its filters during play, a rewind and a change
  of drill. A five-second stall just before midnight, short windows and forced colors.

### For the owner to decide

These follow the seven above. README.md allows each of them.

8. **Removing dead sources, as Blackout advises, can hand the vote to a minority of liars.** Calm
   night at 23:59:50: Lie on Roof GPS and National lab, and Vanish on State network and Public pool.
   Left so, nobody is miscalled. Make the repair, and two of three is a majority: 8 / 1 / 10 / 4.
9. **One source is enough to call a filing late.** One liar at 23:59:50: remove all but Roof GPS.
   The cards say "Synchronized", and the night ends 8 / 1 / 10 / 4, even after a review. "Time
   sources" warns that there's none to check it, but the report doesn't.
10. **A late filing that was miscalled on time can never be called late.** Calm night at 23:59:50:
    drag Roof GPS, National lab and State network to −1.500 s. At 00:00:02, turn the lies off and
    review. State v. Moreau came 1.100 s late, but is "Uncertain", from 23:59:59.486 to
    00:00:01.308. The look back that shows it late is on neither its receipt nor the report.
11. **"Start this drill over" drops every move at one press,** with no question and no undo. It's
    an icon 4 px from "Go to 23:59:50", which is the natural press after a repair. In Blackout,
    that slip turns 12 / 2 / 5 / 0 into 8 / 9 / 2 / 0.

Also noticed: in forced colors (high contrast), the midnight line, the true-time dots, the votes and
the solid range all vanish, and the playback bar is see-through. On a phone held sideways
(740 × 360), a receipt opens scrolled down, with its title and verdict stamp out of sight.
