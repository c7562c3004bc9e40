# Which Clock Is Right

Three court servers stamp filings that are due at midnight. Their clocks drift, and their five time
sources lag, vanish and lie. You're the technician, and the only one who can see the true time.

It's a simulation that runs in the browser, with no server. It's written in Stet, whose pages are
experimental, and has only been tried in Chromium.

    stet run --watch    # serves the page, and prints its address
    stet test
    stet prove

## Using it

- **Pick a drill.** Each is the same 19 filings with different faults. The night plays by itself,
  and slows down around midnight.
- **Break things.** Make a source lag, vanish or lie, or drag its bar to size the lie. Unplug a
  server, throw its clock ahead or change its drift.
- **Remove sources** that are dead or false, and watch the vote change.
- **Read the verdicts.** Choose a filing to see why it was called on time, uncertain or late.
  "File now" adds one of your own.
- **Wind the night back** and try something else. "How it works" explains the rest, and lists the keys.

## The rules

These are proved, for every input:

- **A server's stamps never run backward.** No filing has an earlier stamp than one that the same
  server took before it.
- **Marzullo's algorithm finds a range with the most votes,** and the clock aims at a time that has
  that many.
- **Corrections are gentle.** Hearing from the sources never moves a clock. It runs within 5% of its
  crystal's speed, and its correction shrinks without overshooting. The Jump fault is no correction,
  and only goes forward.
- **A poll leaves a server synchronized exactly when more than half of its sources agree.**
  Otherwise it marks the server unsynchronized, and changes nothing else about its clock. The
  uncertainty grows whenever time passes, and only a poll with a majority resets it.
- **A filing is called late exactly when all of its possible times are after midnight,** and on time
  exactly when none is.
- **Nobody is miscalled unless their server was misled,** which means that it once synchronized
  while no majority of replies held the true time. A poll can't mislead it while more than half of
  the sources in use answer honestly, however much they lag and whatever the others say.

These are only tested:

- That the best range is the whole overlap, and the earlier one in a tie. The sweep is compared with
  counting the votes at every time.
- Which sources are shown as rejected, and how fast the uncertainty grows.
- That the night polls on time and applies each fault, and that a rewind replays it exactly.
- All that the page shows and does: its figures, tallies, bars, charts, docket, logbook and controls.

## Where the brief was silent

- A filing at exactly 00:00:00.000 is on time.
- A majority is more than half of the sources that haven't been removed, so a silent one counts
  against it. With one source left, that one is believed.
- A server steers for the range with the most votes, but judges filings by the wider one that covers
  every time a majority allows. One small lie can pull the first off the true time, which could have
  a timely filing called late.
- The range decides a verdict, and not the stamp, which can be outside it during a correction.
- A false majority does fool a server. The page marks the verdicts that this makes wrong as
  miscalled. A verdict is never revised.
- Servers poll every 4 seconds, and at once after any fault or repair. Drift (up to 4 ms a second)
  and corrections are far larger than in life, so that they show in a few minutes.
- Winding back runs the night again from its start. Your later moves are played again, until you
  make a new one, which drops them. Nothing is kept after a reload.

## The code

In site/src, rules/ has the algorithm, the clock and the verdict, sim/ has the sources and the night,
console.stet has the page's state, and views/ draws it.

The page uses Stet's look, icons, tabs, dialogs, toasts, tooltips, shortcuts and data table. It
leaves out extra/zoomable, since the diagrams are read on scales that they share, and extra/panes,
since the page scrolls and its panels stack on a phone. The rows under "Time sources" and "Verdicts"
are lanes of a diagram on one axis, so only the docket is a data table.
