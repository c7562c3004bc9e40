// One clock's night so far, measured against the true time.
import ../sim/station { Sample, Station }
import ./scale { Scale, whole_night }

// The whole seconds either way that fit every server's night, so that their charts share a scale.
pub fn shared_half_height(stations: [Station]) -> Int {
  var half_height = 1
  for station in stations {
    for sample in station.history {
      furthest = max(sample.error.abs(), max(-sample.possible.earliest, sample.possible.latest))
      half_height = max(half_height, furthest.ceil_div(1000))
    }
  }

  half_height
}

// `half_height` is how many seconds it shows above the true time, and below it.
pub view DriftChart(name: Str, history: List<Sample>, half_height: Int) {
  live height = Scale { from: half_height * 1000, to: -half_height * 1000 }

  <div class="chart">
    <div class="ticks caption">
      <span>"+{half_height} s"</span><span>"true"</span><span>"−{half_height} s"</span>
    </div>
    <svg
      viewBox="0 0 100 100"
      preserveAspectRatio="none"
      role="img"
      aria-label="{name}'s error and uncertainty through the night"
    >
      for i, stretch in stretches(history) key i {
        <polygon class.adrift={not stretch[0].is_synchronized} points={band(stretch, @height)}/>
      }
      <line class="truth" x2="100" y1="50" y2="50"/>
      <line class="midnight" x1={whole_night.percent(0)} x2={whole_night.percent(0)} y2="100"/>
      <polyline points={history.map(sample => point(sample.at, sample.error, @height)).join(" ")}/>
    </svg>
  </div>
}

// Cuts the history wherever synchronization was lost or regained. Each stretch ends with the next
// one's first sample, so that their bands meet.
fn stretches(history: [Sample]) -> List<List<Sample>> {
  var found = List<List<Sample>>()
  for i, sample in history {
    if i > 0 { found[found.size - 1].push(sample) }
    if i == 0 or sample.is_synchronized != history[i - 1].is_synchronized { found.push([sample]) }
  }

  found
}

fn band(samples: [Sample], height: Scale) -> Text {
  top = samples.map(sample => point(sample.at, sample.possible.latest, height))
  bottom = samples.map(sample => point(sample.at, sample.possible.earliest, height))
  (top + bottom.reversed()).join(" ")
}

fn point(at: Int, offset: Int, height: Scale) -> Text {
  "{whole_night.percent(at).to_fixed(1)},{height.percent(offset).to_fixed(1)}"
}
