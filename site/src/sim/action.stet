// What the technician or a drill can do to the court.
import ../format
import ../rules/server { Drift }
import ./source { Lie, Source }
import ./station { Office }

pub const jump_size = 1000

pub type Action =
  | set_lie(Source, Lie)
  | set_lagging(Source, Bool)
  | set_silent(Source, Bool)
  | set_removed(Source, Bool)
  | set_unplugged(Office, Bool)
  | set_drift(Office, Drift)
  | jump(Office)
  | set_clock(Office)
  | file(Office, title: Text)
  | review

pub fn Action.text(self) -> Text {
  match self {
    :set_lie(source, 0) => "{source.label} tells the truth again."
    :set_lie(source, lie) => "{source.label} lies by {format.offset(lie)}."
    :set_lagging(source, true) => "{source.label} starts to lag."
    :set_lagging(source, false) => "{source.label} stops lagging."
    :set_silent(source, true) => "{source.label} vanishes."
    :set_silent(source, false) => "{source.label} answers again."
    :set_removed(source, true) => "{source.label} is removed."
    :set_removed(source, false) => "{source.label} is restored."
    :set_unplugged(office, true) => "{office.label} is unplugged."
    :set_unplugged(office, false) => "{office.label} is plugged back in."
    :set_drift(office, drift) => "{office.label} now drifts by {format.signed(drift)} ms/s."
    :jump(office) => "{office.label} jumps {format.length(jump_size)} ahead."
    :set_clock(office) => "{office.label}'s clock is set, if it has a majority."
    :file(office, title) => "{title} reaches {office.label}."
    :review => "The verdicts are reviewed."
  }
}
