import ../rules/verdict { deadline }
import ../sim/receipt { Receipt }
import ./marks { Bar, Mark }
import ./scale { Scale }

pub const around_midnight = Scale { from: -2600, to: 2600 }

// A filing's possible range against the deadline, with a dot where it truly arrived. Once it's
// reviewed, its first range is drawn faintly behind.
pub view FilingTrack(receipt: Receipt) {
  live possible = receipt.current_range()
  live arrived = receipt.filing.arrived
  live first = if receipt.review is none { none } else { some(receipt.filing.first_range) }

  // Where the first range has an arrowhead, a distant filing's label needs no arrow of its own.
  live has_left_head = @first is some(range) and range.earliest < around_midnight.from
  live has_right_head = @first is some(range) and range.latest > around_midnight.to

  <span class="track called-{receipt.current_verdict().name}">
    <Mark class="deadline" time={deadline} scale={around_midnight}/>
    if @first is some(range) {
      <Bar class="first" span={range} scale={around_midnight}/>
    }
    if @possible.latest < around_midnight.from {
      <span class="far" class.beside-head={@has_left_head}>
        if not @has_left_head { "← " }
        "{-@possible.latest / 1000} s to spare"
      </span>
    } else if @possible.earliest > around_midnight.to {
      <span class="far after" class.beside-head={@has_right_head}>
        "{@possible.earliest / 1000} s over"
        if not @has_right_head { " →" }
      </span>
    } else {
      <Bar class="range" span={@possible} scale={around_midnight}/>
      if around_midnight.from <= @arrived <= around_midnight.to {
        <Mark class="arrival" time={@arrived} scale={around_midnight}/>
      }
    }
  </span>
}
