// What has gone wrong so far, and what the servers made of it.
import ../console
import ../format
import ../sim/night { Action, Event, LogEntry, jump_size }
import ../sim/replay { Replay }
import ../sim/station { Office }

// Moves of one slider that are this close together count as one drag.
const drag_pause = 3000

// A line keeps its position in the night's log as others come and go, and so keeps the focus.
data Line { key position: Int, entry: LogEntry }

pub view Logbook() {
  live ahead = lines_ahead(console.replay)
  live past =
    lines_of(console.replay.night.log).filter(line => line.entry.event is not :did(:file(_, _)))

  <section class="panel">
    <header>
      <h2>"Logbook"</h2><span class="caption">"Choose a time to go back to it."</span>
    </header>
    <div class="scroller">
      if not @ahead.is_empty() {
        <div id="ahead">
          <p class="caption">
            "These moves of yours will play again, unless you make a new one first."
          </p>
          <Lines lines={@ahead}/>
        </div>
      }
      <div id="log"><Lines lines={@past}/></div>
    </div>
  </section>
}

view Lines(lines: List<Line>) {
  <ol>
    for line in lines.reversed() {
      entry = line.entry
      <li
        class.lost={entry.event is :lost_majority(_)}
        class.found={entry.event is :found_majority(_)}
      >
        <button class="link digits" on.click={console.pause_at(entry.at)}>
          {format.to_second(entry.at)}
        </button>
        <span>{event_text(entry.event)}</span>
      </li>
    }
  </ol>
}

fn lines_of(log: [LogEntry]) -> List<Line> {
  merge_drags(List.filled_by(log.size, position => Line { position, entry: log[position] }))
}

// The technician's moves that are still to come.
fn lines_ahead(replay: Replay) -> List<Line> {
  var lines = List<Line>()
  for i, move in replay.moves {
    if move.at <= replay.night.now { continue }
    entry = LogEntry { at: move.at, event: :did(move.action) }
    lines.push(Line { position: replay.log_positions[i], entry })
  }

  merge_drags(lines)
}

// Keeps only where each drag of a slider ended, or stood when a filing came or anything else
// happened.
fn merge_drags(lines: [Line]) -> List<Line> {
  var kept = List<Line>()
  for i, line in lines {
    if lines.get(i + 1) is some(next) and is_one_drag(line, next) { continue }
    kept.push(line)
  }

  kept
}

fn is_one_drag(first: Line, next: Line) -> Bool {
  if next.position != first.position + 1 or next.entry.at - first.entry.at > drag_pause {
    return false
  }

  match (first.entry.event, next.entry.event) {
    (:did(:drag_lie(a, _)), :did(:drag_lie(b, _))) => a == b
    (:did(:set_drift(a, _)), :did(:set_drift(b, _))) => a == b
    else => false
  }
}

fn event_text(event: Event) -> Text {
  match event {
    :did(action) => action_text(action)
    :reviewed(summary) => summary.text()
    :asked_to_set(office, summary) => summary.text(office)
    :lost_majority(offices) => "Unsynchronized: {names(offices)}."
    :found_majority(offices) => "Synchronized: {names(offices)}."
  }
}

fn names(offices: [Office]) -> Text { offices.map(office => office.label).join(", ") }

fn action_text(action: Action) -> Text {
  match action {
    :set_lie(source, 0) | :drag_lie(source, 0) => "{source.label} tells the truth again."
    :set_lie(source, lie) | :drag_lie(source, lie) => "{source.label} lies by {format.offset(lie)}."
    :set_lagging(source, true) => "{source.label} starts to lag."
    :set_lagging(source, false) => "{source.label} stops lagging."
    :set_silent(source, true) => "{source.label} vanishes."
    :set_silent(source, false) => "{source.label} answers again."
    :set_removed(source, true) => "{source.label} is removed."
    :set_removed(source, false) => "{source.label} is restored."
    :set_unplugged(office, true) => "{office.label} is unplugged."
    :set_unplugged(office, false) => "{office.label} is plugged back in."
    :set_drift(office, drift) => "{office.label} now drifts by {format.signed(drift)} ms/s."
    :jump(office) => "{office.label} jumps {format.length(jump_size)} ahead."
    :set_clock(office) => "{office.label}'s clock is set, if it has a majority."
    :file(office, title) => "{title} reaches {office.label}."
    :review => "The verdicts are reviewed."
  }
}
