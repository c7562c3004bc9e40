// What has gone wrong so far, and what the servers made of it.
import ../console
import ../format
import ../sim/event { LogEntry }
import ../sim/replay { Replay }

// Moves of one slider that are this close together count as one drag.
const drag_pause = 3000

// A line keeps its position in the night's log as others come and go, and so keeps the focus.
data Line { key position: Int, entry: LogEntry }

pub view Logbook() {
  live ahead = lines_ahead(console.replay)
  live past =
    lines_of(console.replay.night.log).filter(line => line.entry.event is not :filed(_, _))

  <section class="panel">
    <header>
      <h2>"Logbook"</h2><span class="caption">"Choose a time to go back to it."</span>
    </header>
    <div class="scroller">
      if not @ahead.is_empty() {
        <div id="ahead">
          <p class="caption">
            "These moves of yours will play again, unless you make a new one first."
          </p>
          <Lines lines={@ahead}/>
        </div>
      }
      <div id="log"><Lines lines={@past}/></div>
    </div>
  </section>
}

view Lines(lines: List<Line>) {
  <ol>
    for line in lines.reversed() {
      entry = line.entry
      <li
        class.lost={entry.event is :lost_majority(_)}
        class.found={entry.event is :found_majority(_)}
      >
        <button class="link digits" on.click={console.pause_at(entry.at)}>
          {format.to_second(entry.at)}
        </button>
        <span>{entry.event.text()}</span>
      </li>
    }
  </ol>
}

fn lines_of(log: [LogEntry]) -> List<Line> {
  merge_drags(List.filled_by(log.size, position => Line { position, entry: log[position] }))
}

// The technician's moves that are still to come.
fn lines_ahead(replay: Replay) -> List<Line> {
  var lines = List<Line>()
  for i, move in replay.moves {
    if move.at <= replay.night.now { continue }
    entry = LogEntry { at: move.at, event: :did(move.action) }
    lines.push(Line { position: replay.log_positions[i], entry })
  }

  merge_drags(lines)
}

// Keeps only where each drag of a slider ended, or stood when a filing came or anything else
// happened.
fn merge_drags(lines: [Line]) -> List<Line> {
  var kept = List<Line>()
  for i, line in lines {
    if lines.get(i + 1) is some(next) and is_one_drag(line, next) { continue }
    kept.push(line)
  }

  kept
}

fn is_one_drag(first: Line, next: Line) -> Bool {
  if next.position != first.position + 1 or next.entry.at - first.entry.at > drag_pause {
    return false
  }

  match (first.entry.event, next.entry.event) {
    (:did(:drag_lie(a, _)), :did(:drag_lie(b, _))) => a == b
    (:did(:set_drift(a, _)), :did(:set_drift(b, _))) => a == b
    else => false
  }
}
