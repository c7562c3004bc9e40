import widgets/dialog
import widgets/shortcuts
import ../keys
import ../rules/server_clock { crystal_tolerance, max_slew }
import ../sim/station { poll_interval }

pub view Help(on.close) {
  <dialog.Sheet side={:right} aria-label="Help" on.close={on.close()}>
    <div class="stack">
      <header>
        <h2>"How it works"</h2>
        <button on.click={on.close()}>"Close"</button>
      </header>
      <Topic title="Sources vote.">
        "Every {poll_interval / 1000} seconds, each server asks its sources for the time, and each replies with a range. "
        "Marzullo's algorithm finds where the most ranges overlap, and if a majority meets there, those sources agree. "
        "A source is rejected only if its reply is wholly outside the outlined range. Any other that replied is unconfirmed."
      </Topic>
      <Topic title="Left alone, clocks are corrected gently.">
        "A server closes the gap by running up to {max_slew / 10}% fast or slow. "
        "On its chart, the line is its clock, and the band is where it thinks the true time could be."
      </Topic>
      <Topic title="Only you can set a clock.">
        "“Set clock” polls, and takes the reading straight to the middle of the solid range under Result. "
        "It goes by the sources, so a misled server is set wrong, and one with no majority isn't set. "
        "Stamps never run backward, so a clock goes back no further than its last stamp, and corrects the rest gently. "
        "Ranges and verdicts are just what the poll alone would have left."
      </Topic>
      <Topic title="It takes a majority.">
        "Unless more than half of the sources agree, a server is unsynchronized, and its uncertainty grows by {crystal_tolerance} ms a second. "
        "It steers for none of the replies, but widens its range to take them all in, and only a majority can narrow it again. "
        "A source that has vanished still counts, until you remove it."
      </Topic>
      <Topic title="The range decides, and not the stamp.">
        "A filing could have arrived at any time in its server's range, which a majority sets to the times that it doesn't rule out. "
        "It's late only if all of those are after midnight. "
        "Uncertainty is half the range's width. A reading or a stamp can be outside the range, and its card or receipt then says how far."
      </Topic>
      <Topic title="Only a majority of liars can mislead a server.">
        "It can then miscall filings, until it hears an honest source while no more than half are lying. "
        "A misled server that hears no honest source stays misled."
      </Topic>
      <Topic title="A repaired server can review its verdicts.">
        "Each synchronized server looks back from its present range by what its crystal has counted since a filing, give or take {crystal_tolerance} ms a second, and keeps the overlap with the first range. "
        "If there's none, the filing is contradicted, and the look back is believed alone. "
        "But a filing that was first called on time is never made late: its range stretches over both, and it's uncertain. "
        "An unsynchronized server is skipped. Each review starts afresh from the first range, and replaces the last."
      </Topic>
      <Topic title="A review has limits.">
        "A misled server reviews wrongly, so repair it and review again. "
        "A false first range that overlaps the look back goes unnoticed, which is likelier the longer you wait."
      </Topic>
      <Topic title="The report cautions the clerk.">
        "Its last column says if a filing was stamped while unsynchronized, or skipped by the last review. "
        "It also says if an earlier review called it on time and the verdict that stands doesn't, and so does the receipt. "
        "A server can't know which review was right, so it keeps the latest."
      </Topic>
      <Topic title="Winding back keeps your moves.">
        "The logbook lists those that will play again, with a drag where it ended and wherever it stood when a filing came. "
        "A new move drops them. Scrolling never does: on a touch screen, a slider moves only if you tap it or drag it sideways."
      </Topic>
      <p class="caption">
        "An arrowhead on a bar means that it goes on past the axis. "
        "Drift, lag and corrections are far larger than in life, so that they show in a few minutes."
      </p>
      <shortcuts.Sheet commands={keys.commands}/>
    </div>
  </dialog.Sheet>
}

view Topic(title: Str, children: view()) {
  <p class="muted"><strong>"{title} "</strong>children()</p>
}
