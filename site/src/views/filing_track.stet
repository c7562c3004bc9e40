import ../rules/server { Filing }
import ../rules/verdict { deadline }
import ./marks { Bar, Mark }
import ./scale { Scale }

pub const around_midnight = Scale { from: -2600, to: 2600 }

// A filing's possible range against the deadline, with a dot where it truly arrived.
pub view FilingTrack(filing: Filing) {
  <span class="track called-{filing.verdict().name}">
    <Mark class="deadline" time={deadline} scale={around_midnight}/>
    if filing.possible.latest < around_midnight.from {
      <span class="far">"← {-filing.possible.latest / 1000} s to spare"</span>
    } else if filing.possible.earliest > around_midnight.to {
      <span class="far after">"{filing.possible.earliest / 1000} s over →"</span>
    } else {
      <Bar class="range" span={filing.possible} scale={around_midnight}/>
      if around_midnight.from <= filing.arrived <= around_midnight.to {
        <Mark class="arrival" time={filing.arrived} scale={around_midnight}/>
      }
    }
  </span>
}
