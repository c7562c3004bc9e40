// The page's state: the night that's being played, and how fast.
import widgets/toasts
import ./sim/action { Action }
import ./sim/drill { Drill }
import ./sim/night { night_end }
import ./sim/receipt { Receipt, receipts_of }
import ./sim/replay { Replay }
import ./sim/station { Office }

// A drill opens a minute into its night, so that there's already something to see.
const opening_time = -180_000
pub const rush_start = -10_000

// A hidden tab gets no frames, and mustn't miss midnight when it comes back.
const longest_frame = 250.0

pub table Pace | label: Str {
  auto         | "Auto"
  slow         | "¼×"
  real         | "1×"
  fast         | "10×"
}

// The night waits while one of these is open.
pub type Overlay = help | receipt(Receipt)

pub var overlay: Overlay? = none
pub var replay = Replay(:one_liar, opening_time)
pub var pace = Pace.auto
var is_paused = false

// The drills that were left for another, each as it stood.
var set_aside = Map<Drill, Replay>()

pub live now = @replay.night.now
pub live receipts = receipts_of(@replay.night)
pub live is_over = @now >= night_end
pub live is_playing = not @is_paused and not @is_over

pub live speed = match @pace {
  :auto => if @now.abs() > 10_000 { 3.0 } else if @now.abs() > 2000 { 1.0 } else { 0.5 }
  :slow => 0.25
  :real => 1.0
  :fast => 10.0
}

pub fn switch_to(drill: Drill) {
  @set_aside[@replay.drill] = @replay
  @replay = @set_aside.swap_remove(drill) else Replay(drill, opening_time)
}

pub fn start_over() { @replay = Replay(@replay.drill, opening_time) }

// An action that has an outcome gets a notice of it.
pub fn act(action: Action) {
  event = @replay.act(action)
  if event is not :did(_) { toasts.show(event.text()) }
}

// A slider's moves are marked, so that the logbook can list a whole drag as one.
pub fn drag(action: Action) { @replay.act(action, is_dragged: true) }

pub fn file_now(office: Office) { act(:file(office, "Your filing")) }

pub fn seek(time: Int) { @replay.seek(time) }

pub fn step_back() { seek(@now - 10_000) }

pub fn go_to_rush() { seek(rush_start) }

pub fn set_pace(chosen: Pace) { @pace = chosen }

pub fn show(shown: Overlay?) { @overlay = shown }

pub fn pause_at(time: Int) {
  @is_paused = true
  seek(time)
}

pub fn play_or_pause() {
  @is_paused = @is_playing
  if @is_over { seek(opening_time) }
}

task play {
  run while @is_playing and @overlay is none

  // The night moves by whole milliseconds, so what's left of one is carried to the next frame.
  var last_frame = await Window.next_frame(), owed = 0.0
  loop {
    frame = await Window.next_frame()
    owed += min(frame - last_frame, longest_frame) * @speed
    last_frame = frame
    millis = owed.floor().to_int() else panic("a frame's time isn't a number")
    owed -= F64(millis)
    seek(@now + millis)
  }
}
