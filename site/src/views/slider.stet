// A slider that a finger can scroll past. The browser moves a slider as soon as it's touched, and
// even while it scrolls, so this one waits until the touch has proved to be a tap or a drag.
// A source's slider has a second guard, for another reason, in sources.css.
import browser

// The browser won't start to scroll for a finger that has gone this many pixels further across than
// up or down.
const sideways_margin = 16.0

type Touch = absent | undecided(x: F64, y: F64) | dragging | scrolling

pub view Slider(position: Int, on.slide: Int, ...input) {
  var touch = Touch.absent

  // Where the handle goes if the finger lifts without having scrolled.
  var held_back: Int? = none

  // A tap that stops the page from gliding is part of the scroll, and moves nothing.
  var stops_glide = false

  fn press(pointer: PointerEvent) {
    @held_back = none
    @touch = if pointer.touch or pointer.pen {
      :undecided(pointer.client_x, pointer.client_y)
    } else {
      :absent
    }
  }

  fn follow(pointer: PointerEvent) {
    :undecided(x, y) = @touch else return
    if is_sideways(pointer.client_x - x, pointer.client_y - y) { @touch = :dragging }
  }

  fn slide(value: Int) {
    match @touch {
      :absent | :dragging => on.slide(value)
      :undecided(_, _) => @held_back = value
      :scrolling => {}
    }
  }

  fn lift() {
    if @touch is :undecided(_, _) and not @stops_glide and @held_back is some(value) {
      on.slide(value)
    }

    @touch = :absent
  }

  <input
    type="range"
    style.touch-action="pan-y pinch-zoom"
    value={position}
    on.input={slide(value)}
    on.pointerdown={press(event)}
    on.touchstart={@stops_glide = began_while_gliding(event)}
    on.pointermove={follow(event)}
    on.pointerup={lift()}
    on.pointercancel={if event.touch or event.pen { @touch = :scrolling }}
    on.touchend={@touch = :absent}
    on.touchcancel={@touch = :absent}
    ...
  />
}

fn is_sideways(across: F64, down: F64) -> Bool { across.abs() - down.abs() > sideways_margin }

expect is_sideways(-20.0, 3.0) and not is_sideways(16.0, 0.0) and not is_sideways(40.0, -30.0)

// The browser doesn't say when a page is still gliding from a swipe. But it keeps a touch that
// begins then for the scroll, and so gives the page a touchstart that can't be canceled.
fn began_while_gliding(touch_start: BasicEvent) -> Bool {
  browser.event_of(touch_start.handle)?.cancelable == false
}
