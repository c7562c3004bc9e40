import ../rules/verdict { deadline }
import ../sim/receipt { Receipt }
import ./marks { Bar, Mark }
import ./scale { Scale }

pub const around_midnight = Scale { from: -2600, to: 2600 }

// A filing's possible range against the deadline, with a dot where it truly arrived. Once it's
// reviewed, its first range is drawn faintly behind.
pub view FilingTrack(receipt: Receipt) {
  live possible = receipt.possible()
  live arrived = receipt.filing.arrived

  <span class="track called-{receipt.verdict().name}">
    <Mark class="deadline" time={deadline} scale={around_midnight}/>
    if receipt.review is not none {
      <Bar class="first" span={receipt.filing.possible} scale={around_midnight}/>
    }
    if @possible.latest < around_midnight.from {
      <span class="far">"← {-@possible.latest / 1000} s to spare"</span>
    } else if @possible.earliest > around_midnight.to {
      <span class="far after">"{@possible.earliest / 1000} s over →"</span>
    } else {
      <Bar class="range" span={@possible} scale={around_midnight}/>
      if around_midnight.from <= @arrived <= around_midnight.to {
        <Mark class="arrival" time={@arrived} scale={around_midnight}/>
      }
    }
  </span>
}
