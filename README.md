# Which Clock Is Right

Three court servers stamp filings that are due at midnight. Their clocks drift, and the five sources
that they ask for the time can lag, vanish or lie. This page simulates such a night, and shows which
filings were surely on time, which were surely late and which were too close to call. You're the
technician, who can break things and repair them, and you're the only one who sees the true time.

It runs in the browser, with no server, and is written in Stet. Run these in the project's folder:

    stet run --watch      # Serves the page, and prints its address.
    stet test --scripts   # Runs the tests, some of which need Chromium.
    stet prove            # Proves the rules that are marked as proved below.

## An example

A server never knows the time exactly. It keeps a *range* of times that it could be, and gives each
filing both a *stamp*, which is what its clock read, and that range. The range decides the filing's
*verdict*. A filing is *miscalled* if it came in time and is called late, or the other way around.

1. **Pick a night.** The tabs at the top are *drills*, which have the same 19 filings and different
   faults. Choose "Conspiracy", in which three of the five sources say that it's 1.2 s later than it
   is. Press "Go to 23:59:50", and let the night play until it ends at 00:00:20.
2. **See the harm.** Verdicts counts 8 on time, 1 uncertain and 10 late, and 4 of them miscalled.
   Choose "State v. Okafor" there to open its *receipt*. It truly arrived at 23:59:59.620, but its
   server believed the liars, and gave it the range from 00:00:00.685 to 00:00:01.022. Close it.
3. **Repair the night.** Under Time sources, press "Remove" on Public pool and on State network. The
   two honest sources now outvote the last liar, and the panel says "2 of 3 sources agree, and Civil
   is steering for that range." No verdict has changed yet.
4. **Review it.** Press "Review verdicts", and each server works out again when its filings came. A
   notice says "Review: 6 verdicts differ from their first. No server was skipped." There are now 12
   on time, 2 uncertain and 5 late, and none is miscalled.
5. **Read the report.** Press "Download report" in the Docket. Here are its header and Okafor's row:

       No.,Filing,Server,Stamped,First earliest,First latest,First verdict,Reviewed earliest,Reviewed latest,Contradicted,Verdict,Cautions
       12,State v. Okafor,Criminal,00:00:00.846,00:00:00.685,00:00:01.022,Late,23:59:59.514,23:59:59.958,Yes,On time,

   The filing was first called late. The review contradicted that with a range that ends before
   midnight, so the verdict is now "On time", and the clerk has no cautions to heed.

To break a night yourself, start from "Calm night". You can make a source lag, vanish or lie, and
drag its handle to size the lie. On a server's card you can unplug it, make its clock jump a second
ahead, change its drift, set its clock or add a filing of your own. Each of these is a *move*, as
are removing a source and reviewing. You can wind the night back with the timeline and try something
else, and the Logbook lists what has happened. "How it works" explains the diagrams and lists the
keys.

## The rules

A rule under **Proved** holds for every input. One under **Tested** has only been tried, on examples
or on generated nights. The proofs are about the simulation, so everything that the page draws or
prints, and what its controls do, is only tested.

### Finding the time

A server counts time with a *crystal*, which drifts a little fast or slow. It makes up the gap with
a *correction*, which is to run its clock faster or slower for a while.

A server *polls* by asking the sources for the time. Each reply is a range, and is a vote for every
time inside it and against every other. A *majority* is more than half of the sources that haven't
been removed, so a silent source makes one harder to reach, and rules out nothing.

The Result lane under Time sources draws two ranges. The *solid range* is where the most replies
overlap, and the clock steers for it. The *outlined range* is the server's own range as the last
poll left it. Filings are judged by that wider one, since one small lie can pull the solid range off
the true time.

**Proved**

- A server is *synchronized* exactly when a majority agreed on some time at its last poll, which was
  less than 4 seconds ago. That holds however far the majority's time is from its own.
- Marzullo's algorithm finds a solid range that has the most votes, and the clock aims at a time in
  it.
- A poll with a majority sets the server's range to run from the first to the last time that no
  majority rules out. Nothing else ever narrows a range.
- A poll with no majority widens the range just enough to take in every reply, if there are any. The
  server steers for none of them, and keeps the correction that it had. It grows less sure of the
  time for as long as it stays unsynchronized.
- Between polls, each end of the range spreads by 5 ms for each second that the server's crystal
  counts.
- A source is "Rejected" exactly when the last poll found a majority and its reply is wholly outside
  the outlined range. To touch an end is to be inside. An honest source is never rejected unless a
  majority is lying.

**Tested**

- Servers poll every 4 seconds, and at once after any fault or repair.
- The solid range is the whole of the overlap with the most votes, or the earlier one in a tie, and
  the clock aims at its middle.
- Each source's reply allows for its own margin of error, and lag widens it by the round trip.
- A source "Agrees" if it voted for the solid range. Any other that replied and isn't rejected is
  "Unconfirmed", as they all are when there's no majority.

### Correcting and setting a clock

**Proved**

- A server's stamps never run backward. No filing has an earlier stamp than one that the same server
  took before it, even if its clock was set in between.
- Corrections are gentle. A clock runs within 5% of its crystal's speed, and between polls its
  correction shrinks without overshooting. Only two things move it at once: "Jump", which goes
  forward, and your "Set clock", which no drill ever presses.
- "Set clock" has every server poll. If that leaves the chosen one synchronized, it goes straight to
  the time that it's aiming at, true or not, and has no correction left.
- If its last stamp is later than that time, it stops at the stamp and corrects the rest gently. So
  another press sets it all the way once that time has reached the stamp.
- If the poll finds no majority, the clock isn't set.
- Apart from that one clock's reading and correction, a setting leaves every server, filing and
  review just as a plain poll would. A clock uses neither of those to work out its range.

**Tested**

- A small gap is closed in four seconds, and a larger one at the full 5%.
- The whole rest of a night has the same ranges and verdicts as it would with plain polls in place
  of its settings.
- A notice and the logbook say how far the reading moved, in the whole milliseconds that the card
  shows, and whether it stopped at a stamp, or else that there was no majority. "Set clock" has no
  key.

### First verdicts

A server is *misled* from when it believes a majority that rules out the true time, until a later
poll puts it right. These rules are about a filing before any review.

**Proved**

- A filing keeps the stamp and the range that its server had when it arrived, with the range rounded
  outward to milliseconds. Only winding the night back or starting it over undoes a filing, and the
  receipts leave out none and change none.
- A filing is late exactly when its whole range is after midnight, and on time exactly when none of
  it is, so 00:00:00.000 is on time. Any other is uncertain. The stamp has no say.
- Nobody is miscalled unless their server was misled when they filed, and it takes a majority of
  liars to mislead one, however many of the rest lag or vanish.
- A server that heard even one honest source at its last poll miscalls no new filing, whatever
  happened earlier, unless a majority is lying.
- While a majority answers honestly, a server that's plugged in is synchronized and isn't misled. It
  leaves a filing uncertain only within 1.34 s of midnight, or 0.44 s if the honest sources that
  don't lag are a majority by themselves.

**Tested**

- Filings are numbered in the order that they arrived, each with its own title.

### Reviews

A server *looks back* by carrying its present range back to a filing. For each second that its
crystal has counted since then, the earliest end goes back 1.005 s and the latest 0.995 s, and the
result is rounded outward to milliseconds. Corrections, jumps and settings don't count, and the
true time plays no part.

**Proved**

- In a review, each synchronized server looks back at all its filings so far. It starts afresh from
  their first ranges, and replaces its last review. An unsynchronized server is *skipped*, and only
  notes that.
- If the look back overlaps or touches the first range, the reviewed range is their overlap. If not,
  the filing is "Contradicted", and the look back is believed alone.
- But a filing that was first called on time is never called late, even by a misled server. Where
  the look back would make it so, the reviewed range stretches over both, and it's contradicted and
  uncertain.
- The reviewed range gets its verdict by the usual rule, and those two stand until that server's
  next review. No other move changes them, and nor does time passing.
- A server that isn't misled when it reviews never miscalls a filing that wasn't miscalled at first.
  If it wasn't misled at the filing either, the reviewed range holds the true time, lies within the
  first, and isn't contradicted.
- A review doesn't poll, and changes no clock, no stamp, and no first range or verdict.

**Tested**

- You can review at any time, and the night's end suggests it while any filing is uncertain or
  miscalled.
- The page shows the range and the verdict that stand everywhere, with the first ones beside them on
  the receipt.
- A notice and the logbook say who was skipped, and how many verdicts in the whole docket differ
  from their first, including those that a skipped server changed earlier. The docket marks them
  "changed", and its Review filter finds them.

### The report

A *caution* is a reason for the clerk to look twice at a verdict, and there are three of them.

**Proved**

- "Stamped while unsynchronized" means that its server had no majority when it came.
- "Skipped by the last review" means that it had come before the latest review, and that review
  skipped its server, even if an earlier one didn't.
- "On time in an earlier review" means that some review called it on time, which a server never
  forgets, and the verdict that stands isn't on time.
- A filing has a caution exactly when its server's notes say so. Only a review changes the notes
  behind the last two, unless the night is wound back.

**Tested**

- The report is filings-report.csv. It has a row for every filing so far, by number, whatever the
  docket is showing. It leaves out the true times and who was miscalled, which a clerk can't know.
- Its last column has a filing's cautions in the order above, joined by "; ". The receipt tells of
  the first and the last of them too.
- Its lines end in CR LF. No cell is quoted, and none begins like a spreadsheet's formula.

### Moves and winding back

**Proved**

- A fault or a repair takes effect on the source or the server that it names.
- Every move is remembered. Winding back keeps them all, but a new move drops those that were still
  to come.
- Unless the night is wound back, a clock only goes back if you set it.

**Tested**

- A fault changes no other setting, and a drill's faults and filings come when they're due.
- Winding back runs the night again from its start, so it undoes every later move, and they're then
  played again exactly.
- The logbook lists a drag of a slider where it ended, and wherever it stood when a filing came or
  anything else was logged. A rest of over three seconds ends a drag. After a rewind, the moves to
  come list it in the same places.

### The page

**Tested**

- The night plays by itself, and slows down around midnight.
- A card's "Uncertainty" is half the width of its range. Its reading can be outside that range
  during a correction or after a jump, and the card then says how far it is from the nearer end,
  without shifting any control. A receipt says the same of its stamp, and that the range decides.
  Both measure in whole milliseconds, and say nothing at an end.
- A bar or an outline that runs off its axis has an open end with an arrowhead. A first range that's
  wholly off the axis is just a faint arrowhead, and a label beside one, such as "228 s to spare",
  has no arrow of its own. The docket says that it scrolls whenever it does.
- A touch that scrolls the page does nothing else, wherever it starts. So a slider waits until the
  finger has gone sideways, or has lifted without scrolling. A finger can only move a source's
  slider by its handle.
- In forced colors (high contrast), light or dark, each kind of mark has a contrast of 3 to 1, and
  the playback bar is opaque.

## Known limits

Verdicts can go badly even though every rule is kept:

- A majority of liars does fool a server, which stays misled while it hears no honest source, unless
  its range happens to widen over the true time.
- Removing dead sources, as Blackout advises, can hand the vote to a minority of liars, since two
  liars out of five are a majority of the three that are left.
- One source is enough to call a filing late, and though Time sources warns that there's none to
  check it, the report doesn't.
- A misled server reviews wrongly, and can miscall a filing that was called fairly at first, or that
  an earlier review called on time. It can't know which review was right, so it keeps the latest.
- A small shared lie, such as 0.300 s, can survive an honest review, because a false first range
  that overlaps the look back goes unnoticed.
- A second honest review can unsettle a verdict that the first had settled, because the look back
  widens by 10 ms for each second that you wait.
- A late filing that was first miscalled on time can only become uncertain, and the look back that
  shows it late is on neither its receipt nor the report.
- One filing is enough to defeat "Set clock", since a fast clock that has just stamped it can't go
  back past that stamp.

Moves are easily lost, and there's no undo:

- A press that changes nothing, such as a "Set clock" with no majority, still drops the moves to
  come.
- "Start this drill over" drops every move at one press with no question, and it's right beside "Go
  to 23:59:50".
- A move at 23:56:00 can't be wound back, since no time is earlier, so only starting over undoes it.
- Moves aren't saved, so a reload loses them.

The layout has three known flaws:

- On a phone held sideways, at 740 × 360, a receipt opens scrolled past its title.
- At a width of 320 px, the rows under Time sources make the page too wide.
- Scrollbars in Verdicts, as after a review at the night's end, push its midnight line a few pixels
  off its label.

The simulation and its checks only go so far:

- Drift, which is up to 4 ms a second, and corrections are far larger than in life, so that they
  show in a few minutes.
- Stet's pages are experimental, and this one has only been tried in Chromium, with an emulated
  finger and no real phone. That a tap to stop a gliding page moves no slider was only tried by
  hand.
- The proofs are about calls that return. An overflow or an index that isn't proved safe is checked
  as the page runs, and would panic.

## The code

It's all in site/src, with each file's tests beside it, and the whole page's in the app's test
files.

- rules/ has Marzullo's algorithm, the clock, the server, the verdict and the review. The figures
  that the claims promise are in rules/promised.stet, with their reasons.
- sim/ has the sources, the drills and the night. `Night.apply` does an action and returns what it
  did, `Replay` winds a night back, and sim/move.stet says what counts as one drag. The proofs cover
  these two folders.
- report.stet writes the report, console.stet has the page's state, and views/ draws it. Every
  slider is views/slider.stet, since the browser's own moves when the page is scrolled from it.

Spec functions and the tests' slow models, such as `is_called_fairly` and `plain_night`, repeat the
code on purpose. Keep them apart from it, so that one slip can't change both.

The page uses Stet's look, icons, tabs, dialogs, toasts, tooltips, shortcuts and data table. It
leaves out extra/zoomable, since the diagrams are read on scales that they share, and extra/panes,
since the page scrolls and its panels stack on a phone. The rows under Time sources and Verdicts are
lanes of a diagram on one axis, so only the docket is a data table.
