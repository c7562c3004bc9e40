// A slider that a finger can scroll past. The browser moves a slider as soon as it's touched, and
// even while it scrolls, so this one waits until the touch has proved to be a tap or a drag.
import browser

// A finger that has gone this many pixels more across than up or down can't start a scroll.
const drag_lead = 16.0

type Touch = absent | undecided(x: F64, y: F64) | dragging | scrolling

pub view Slider(position: Int, on.slide: Int, ...input) {
  var touch = Touch.absent

  // Where the handle goes if the finger lifts without having scrolled.
  var held_back: Int? = none

  // A tap that stops the page from gliding is part of the scroll.
  var stops_glide = false

  fn press(pointer: PointerEvent) {
    @held_back = none
    @touch = if pointer.touch or pointer.pen {
      :undecided(pointer.client_x, pointer.client_y)
    } else {
      :absent
    }
  }

  fn follow(pointer: PointerEvent) {
    :undecided(x, y) = @touch else return
    if (pointer.client_x - x).abs() - (pointer.client_y - y).abs() > drag_lead {
      @touch = :dragging
    }
  }

  fn slide(value: Int) {
    match @touch {
      :absent | :dragging => on.slide(value)
      :undecided(_, _) => @held_back = value
      :scrolling => {}
    }
  }

  fn lift() {
    if @touch is :undecided(_, _) and not @stops_glide and @held_back is some(value) {
      on.slide(value)
    }

    @touch = :absent
  }

  <input
    type="range"
    style.touch-action="pan-y pinch-zoom"
    value={position}
    on.input={slide(value)}
    on.pointerdown={press(event)}
    on.touchstart={@stops_glide = browser.event_of(event.handle)?.cancelable == false}
    on.pointermove={follow(event)}
    on.pointerup={lift()}
    on.pointercancel={if event.touch or event.pen { @touch = :scrolling }}
    on.touchend={@touch = :absent}
    on.touchcancel={@touch = :absent}
    ...
  />
}
