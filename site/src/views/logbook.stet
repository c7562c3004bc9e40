// What has gone wrong so far, and what the servers made of it.
import ../console
import ../format
import ../sim/event { LogEntry }
import ../sim/move { Move, is_mid_drag }
import ../sim/replay { Replay }

// A line keeps its position in the night's log as others come and go, and so keeps the focus.
data Line { key position: Int, entry: LogEntry }

pub view Logbook() {
  live ahead = lines_ahead(console.replay)
  live past = lines_of(console.replay.night.log, console.replay.moves_played())

  <section class="panel">
    <header>
      <h2>"Logbook"</h2><span class="caption">"Choose a time to go back to it."</span>
    </header>
    <div class="scroller">
      if not @ahead.is_empty() {
        <div id="ahead">
          <p class="caption">
            "These moves of yours will play again, unless you make a new one first."
          </p>
          <Lines lines={@ahead}/>
        </div>
      }
      <div id="log"><Lines lines={@past}/></div>
    </div>
  </section>
}

view Lines(lines: List<Line>) {
  <ol>
    for line in lines.reversed() {
      entry = line.entry
      <li
        class.lost={entry.event is :lost_majority(_)}
        class.found={entry.event is :found_majority(_)}
      >
        <button class="link digits" on.click={console.pause_at(entry.at)}>
          {format.to_second(entry.at)}
        </button>
        <span>{entry.event.text()}</span>
      </li>
    }
  </ol>
}

// All that's in the log, apart from the filings and the steps in the middle of a drag.
fn lines_of(log: [LogEntry], played: [Move]) -> List<Line> {
  var is_listed = log.map(entry => entry.event is not :filed(_, _))
  for i, move in played {
    if is_mid_drag(played, i) { is_listed[move.log_position] = false }
  }

  var lines = List<Line>()
  for position, entry in log {
    if is_listed[position] { lines.push(Line { position, entry }) }
  }

  lines
}

// The technician's moves that are still to come.
fn lines_ahead(replay: Replay) -> List<Line> {
  var lines = List<Line>()
  for i, move in replay.moves {
    if move.cue.at <= replay.night.now or is_mid_drag(replay.moves, i) { continue }
    entry = LogEntry { at: move.cue.at, event: :did(move.cue.action) }
    lines.push(Line { position: move.log_position, entry })
  }

  lines
}
