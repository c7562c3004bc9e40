# Which Clock Is Right

Three court servers stamp filings that are due at midnight. Their clocks drift, and their five time
sources lag, vanish and lie. You're the technician, and the only one who can see the true time.

It's a simulation that runs in the browser, with no server. It's written in Stet, whose pages are
experimental, and has only been tried in Chromium.

    stet run --watch    # serves the page, and prints its address
    stet test --scripts # the script looks at forced colors, in Chromium
    stet prove

## Using it

- **Pick a drill.** Each is the same 19 filings with different faults. The night plays by itself,
  and slows down around midnight.
- **Break things.** Make a source lag, vanish or lie, or drag its bar to size the lie. Unplug a
  server, throw its clock ahead or change its drift.
- **Remove sources** that are dead or false, and watch the vote change.
- **Set a clock** at once, if you can't wait for it to correct itself.
- **Read the verdicts.** Choose a filing to see why it was called on time, uncertain or late.
  "File now" adds one of your own.
- **Review the verdicts** after a repair, and download the clerk's report.
- **Wind the night back** and try something else. "How it works" explains the rest, and lists the keys.

A touch that scrolls the page does nothing else, wherever it starts. So a slider waits until the
finger has gone sideways, or has lifted without scrolling. In forced colors (high contrast), light or
dark, every mark in the diagrams still shows, and the playback bar is opaque.

## Setting a clock

"Set clock" on a server's card is a repair like the others: it's logged and replayed, winding back
past it undoes it, and every server polls at once. Nothing else sets a clock.

- If that poll leaves the server synchronized, its reading goes straight to the middle of the solid
  range under Result, and its Correction is "none". It goes by its sources and never by the true
  time, so a misled server is set wrong.
- But stamps never run backward, so it never goes back past its last filing's stamp. It stops there,
  says so, and corrects the rest gently. Once the time that it's steering for has reached that stamp,
  another press sets it all the way.
- With no majority, the clock isn't set, and it finishes any correction that it had.

A notice and the logbook say how far the reading moved, in the whole milliseconds that the card
shows, or that there was no majority. No other clock moves, no filing changes, and every range and
verdict is what a plain poll would have left.

## Reviews and the report

A repaired server knows the time again, and how long ago each filing came, so it can review its
verdicts. "Review verdicts" (R) works at any time, and the night's end suggests it while filings are
uncertain or miscalled. It's a move like the others, but it doesn't poll. Each synchronized server
reviews all its filings so far. An unsynchronized one is skipped, and its filings stay as they stood.

A server *looks back* by carrying its present range back to the filing. For each second that its
crystal has counted since, the earliest end goes back 1.005 s and the latest 0.995 s, and then it
rounds outward to milliseconds. Corrections, Jumps and settings don't count, and it never uses the
true time.

- If the look back overlaps or touches the filing's first range, the reviewed range is their overlap.
- If not, the filing is "Contradicted", and the look back is believed alone.
- But where that would make late a filing that was first called on time, the reviewed range
  stretches over both, so it's contradicted and uncertain.

The usual rule gives the reviewed range its verdict, and those two then stand everywhere on the page.
Each review starts afresh from the first range and replaces the last, so a bad one can be put right.

Reviews have limits:

- **A misled server reviews wrongly,** and can miscall a filing that wasn't miscalled at first.
- **A false first range that overlaps the look back goes unnoticed.** The look back widens by 10 ms
  for each second, so a prompt review settles more, and notices more.

"Download report" saves a CSV file for the clerk, with a row for every filing so far, by number,
whatever the docket is showing. It leaves out the true times and who was miscalled. Its last column,
"Cautions", has each of these that's true of the filing, in this order and joined by "; ".

- **"Stamped while unsynchronized":** its server had no majority when it came, as its receipt says.
- **"Skipped by the last review":** it had come before the latest review, and that review skipped
  its server, even if an earlier one didn't.
- **"On time in an earlier review":** some review called it on time, and the verdict that stands
  isn't on time. A server can't know which review was right, so that verdict is kept. The receipt
  gives this caution too.

Winding back past a review undoes its part in them.

## The rules

A filing is *miscalled* if it came in time and is called late, or came late and is called on time. A
server is *misled* from when it believes a majority that rules out the true time, until a later poll
puts it right.

These are proved, for every input. In this first list, a filing's range and verdict are the ones
that it had before any review.

- **A server's stamps never run backward.** No filing has an earlier stamp than one that the same
  server took before it, even if its clock was set in between.
- **A filing keeps the stamp and the range that its server had when it arrived,** and so its first
  verdict. Only winding the night back or starting it over undoes a filing. The receipts are those
  filings, each with its last review, and with none left out or changed.
- **Marzullo's algorithm finds a range with the most votes,** and the clock aims at a time that has
  that many.
- **Corrections are gentle.** No poll, fault or repair moves a clock, apart from the Jump fault,
  which only goes forward, and "Set clock". Otherwise a clock runs within 5% of its crystal's speed,
  and between polls its correction shrinks without overshooting.
- **A server is synchronized exactly when more than half of the sources in use agreed at its last
  poll,** which was less than 4 seconds ago. A silent source counts against a majority.
- **Without a majority, a server grows less sure of the time** for as long as it stays
  unsynchronized. It steers for none of the replies, and finishes the correction that it had.
- **A range is no wider than it has to be.** A poll with a majority sets it to run from the first to
  the last time that no majority rules out. A poll with none widens it just enough to take in the
  whole of every reply, and leaves it alone if there are no replies. Between polls, each end spreads
  by 5 ms for each second that the crystal counts. A filing gets that range, rounded outward to
  milliseconds.
- **Only a poll with a majority ever narrows a range.**
- **A filing is called late exactly when all of its possible times are after midnight,** and on time
  exactly when none is.
- **Nobody is miscalled unless their server was misled when they filed, and it takes a majority of
  liars to mislead one.** That's more than half of the sources in use when it last synchronized,
  however many of the rest lagged or vanished.
- **One honest source is enough to keep a server from miscalling.** If it heard one at its last poll,
  it miscalls no new filing, whatever happened earlier, unless more than half of the sources in use
  are lying.
- **An honest majority puts a server right, and keeps it sure.** While more than half of the sources
  in use answer honestly, a server that's plugged in is synchronized and miscalls no new filing,
  whatever the others say and whatever happened earlier. It calls a filing uncertain only within
  1.34 s of midnight, or 0.44 s if the honest sources that don't lag are a majority by themselves.
- **An honest source is never "Rejected",** unless more than half of the sources in use are lying. A
  source is rejected exactly when the last poll found a majority and its reply lies wholly outside
  the outlined range, which each poll sets to the range that it leaves. To touch an end is to be
  inside.
- **A fault or a repair takes effect on the source or the server that it names.** It's remembered
  for a replay, and drops none of your moves up to that moment.

And these are proved of reviews:

- **A server that isn't misled when it reviews never miscalls a filing that wasn't miscalled at
  first.** If it wasn't misled at the filing either, the reviewed range holds the true time, lies
  within the first, and isn't contradicted.
- **A filing that was first called on time is never called late,** even by a misled server.
- **A review changes no clock, no stamp, and no first range or verdict,** and doesn't poll.
- **Each synchronized server reviews all its filings afresh,** with just the look back and the three
  cases given above, and the usual rule gives the verdict. An unsynchronized one only notes that
  its filings were skipped. No other move changes a review, and nor does time passing. It's
  remembered for a replay.
- **A server never forgets that a review called a filing on time,** unless the night is wound back.
- **Each filing's cautions follow its server's notes,** by the three rules above. Only a review
  changes those notes. That the report and the receipt then print them is only tested.

And these of setting a clock:

- **A synchronized server goes straight to the time that it's steering for,** and has no correction
  left. If its last stamp is later than that time, it stops at the stamp, and steers the rest of the
  way. The time is proved to be in the solid range under Result. That it's the middle is only tested.
- **A server with no majority never has its clock set,** and keeps the correction that it had.
- **Setting a clock moves no other server's reading, and changes no filing or review.**
- **It leaves every server just as a plain poll would,** apart from that one's reading and
  correction, and a clock uses neither to work out its range. That the whole rest of the night has
  the same ranges and verdicts is only tested, by running generated nights both ways.
- **No drill sets a clock.** Unless the night is wound back, a clock only goes back if you set it.

The proofs stop at sim/, so none covers console.stet, the report or what the views draw. They're
about calls that return: overflows and indexes that aren't proved safe are checked at run time, and
would panic.

These are only tested:

- That the solid range under Result is the whole of the overlap with the most votes, and the earlier
  one in a tie. It's compared with counting the votes at every time.
- That every server polls at once after a fault or a repair. That's proved just for "Set clock".
- How soon a correction is finished, each source's own margin, and which of the sources that aren't
  rejected are "Agrees" and which "Unconfirmed".
- That a fault changes no other setting, and that a drill's faults and filings come when they're
  due.
- That a rewind replays the night exactly. Generated moves and rewinds are compared with running
  the night from its start in one go.
- What "Set clock" says of how far the reading moved.
- The receipts' order and titles.
- What a review says of who was skipped and how many verdicts differ, and all that's in the report.
  The cautions of generated nights, with rewinds, are compared with a record of every review.
- That the drags still to come are just those that the logbook will list once they've played.
- That a touch which scrolls does nothing else, with Chromium's emulated finger and no real phone.
  That a tap to stop a gliding page moves no slider was only tried by hand.
- That each kind of mark has a contrast of 3 to 1 in Chromium's two schemes of forced colors.
- All that the page shows and does: its figures, tallies, bars, charts, docket, logbook and controls.

## Where the brief was silent

- A filing at exactly 00:00:00.000 is on time.
- A majority is more than half of the sources that haven't been removed, so a silent one counts
  against it. One source is enough: with one left, it's believed, and the page warns that there's
  none to check it.
- A majority is believed even when it moves the time by more than any drift could.
- With a majority, a server steers for the range with the most votes, or the earlier one in a tie,
  but judges filings by the wider one that covers every time that no majority rules out. One small
  lie can pull the first off the true time, which could have a timely filing called late. A silent
  source rules out nothing.
- A source "Agrees" if it voted for the range that's steered for. Any other that replied and isn't
  rejected is "Unconfirmed", as they all are when there's no majority.
- The Result lane outlines the range that the last poll left, whether or not it found a majority.
- The range decides a verdict, and not the stamp, which can be outside it during a correction or
  after a Jump. "Uncertainty" is half the range's width, wherever the reading is.
- While a reading is outside its range, the card says how far ahead of or behind the nearer end it
  is, without shifting any control. A receipt says the same of its stamp, and that the range
  decides. Both measure in the whole milliseconds that a receipt shows, and say nothing at an end.
- A false majority does fool a server, and losing that majority isn't enough: a misled server that
  hears no honest source stays misled, unless its range happens to widen over the true time. The
  page marks the verdicts that this makes wrong as miscalled, and only a review revises them.
- Only a first verdict of "on time" is protected. One that a review gave can be made late by the next,
  with a caution.
- A review's count of the verdicts that differ is for the whole docket, so it includes those that a
  skipped server changed earlier. The docket marks them "changed", and its Review filter finds them.
- "Set clock" has no key, and can be pressed with no majority, when it still polls and is logged.
- The report is filings-report.csv, and its lines end in CR LF.
- A bar or an outline that runs off its axis has an open end with an arrowhead. A first range that's
  wholly off the axis is just a faint arrowhead. Beside one, "228 s to spare" or "7 s over" has no
  arrow of its own. The docket says that it scrolls whenever it does.
- Servers poll every 4 seconds, and at once after any fault or repair. Drift (up to 4 ms a second)
  and corrections are far larger than in life, so that they show in a few minutes.
- The logbook lists a drag of a slider where it ended, and wherever it stood when a filing came or
  anything else was logged. After a rewind, the moves to come list it in the same places.
- Winding back runs the night again from its start. Your later moves are played again, until you
  make a new one, which drops them. Moves aren't saved, so a reload loses them, and there's no undo.

## The code

In site/src, rules/ has the algorithm, the clock, the verdict and the review, and sim/ has the sources
and the night. report.stet writes the report, console.stet has the page's state, and views/ draws it.
Every slider is views/slider.stet, since the browser's own moves when the page is scrolled from it.

The page uses Stet's look, icons, tabs, dialogs, toasts, tooltips, shortcuts and data table. It
leaves out extra/zoomable, since the diagrams are read on scales that they share, and extra/panes,
since the page scrolls and its panels stack on a phone. The rows under "Time sources" and "Verdicts"
are lanes of a diagram on one axis, so only the docket is a data table.
