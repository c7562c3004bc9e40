// The keyboard's shortcuts.
import widgets/shortcuts { Command }
import ./console
import ./sim/station { Office }

pub type Shortcut = play_or_pause | step_back | go_to_rush | file(Office) | review | help

pub const commands: List<Command<Shortcut>> = [
  Command { id: :play_or_pause, label: "Play or pause", keys: "p" },
  Command { id: :step_back, label: "Back 10 seconds", keys: "b" },
  Command { id: :go_to_rush, label: "Go to 23:59:50", keys: "m" },
  Command { id: :file(:civil), label: "File with Civil", keys: "1" },
  Command { id: :file(:criminal), label: "File with Criminal", keys: "2" },
  Command { id: :file(:appeals), label: "File with Appeals", keys: "3" },
  Command { id: :review, label: "Review verdicts", keys: "r" },
  Command { id: :help, label: "Show this help", keys: "?" },
]

pub fn run(shortcut: Shortcut) {
  match shortcut {
    :play_or_pause => console.play_or_pause()
    :step_back => console.step_back()
    :go_to_rush => console.go_to_rush()
    :file(office) => console.file_now(office)
    :review => console.act(:review)
    :help => console.show(:help)
  }
}
