// Marzullo's algorithm as one server last ran it, with the controls that break each source.
import ../console
import ../format
import ../rules/marzullo { majority_of }
import ../rules/span { Span }
import ../sim/source { Condition, Source, max_lie }
import ../sim/station { Office, Poll, Standing, Station }
import ./marks { Axis, Bar }
import ./scale { Scale }
import ./slider { Slider }
import ./toggle { Toggle }
import ./vote_steps { vote_steps }

const around_truth = Scale { from: -2000, to: 2000 }

// Every Lie button tells the same lie, so that pressing three makes a conspiracy.
const usual_lie = 1200

pub view Sources() {
  var office = Office.civil
  live station = console.replay.night.stations[Int(@office)]
  live poll = @station.last_poll

  <section id="sources" class="panel">
    <header>
      <h2>"Time sources"</h2>
      <div class="row">
        <span class="caption">"As heard by"</span>
        <div class="segmented" role="group" aria-label="As heard by">
          for choice in Office.all {
            <button class="small" aria-pressed={choice == @office} on.click={@office = choice}>
              {choice.label}
            </button>
          }
        </div>
      </div>
    </header>
    <div>
      for source in Source.all {
        <SourceLane
          source={source}
          condition={console.replay.night.conditions[Int(source)]}
          standing={console.replay.night.standing_of(source, @office)}
          reply={@poll.replies[Int(source)]?.relative_to(@poll.at)}
        />
      }
      <VoteLane poll={@poll}/>
      <ResultLane station={@station}/>
      <div class="lane">
        <div class="under-track">
          <Axis scale={around_truth} zero="True time" labels_each_side={1}/>
        </div>
      </div>
    </div>
    <p id="finding" role="status">{finding(@station)}</p>
  </section>
}

view SourceLane(source: Source, condition: Condition, standing: Standing, reply: Span?) {
  <div id="source-{source.name}" class="lane is-{standing.name}">
    <div class="name">{source.label} <small class="standing">{standing.label}</small></div>
    <div class="track">
      if reply is some(range) {
        <Bar class="reply" span={range} scale={around_truth}/>
        <Slider
          class="slider"
          aria-label="Size of lie: {source.label}"
          aria-valuetext={format.offset(condition.lie)}
          min={-max_lie}
          max={max_lie}
          step="50"
          position={condition.lie}
          on.slide={console.drag(:set_lie(source, value))}
        />
      }
    </div>
    <Faults source={source} condition={condition}/>
  </div>
}

view Faults(source: Source, condition: Condition) {
  live removal = if condition.is_removed { "Restore" } else { "Remove" }

  <div class="faults">
    <fieldset disabled={condition.is_removed}>
      <Toggle
        label="Lag"
        subject={source.label}
        is_on={condition.is_lagging}
        on.toggle={console.act(:set_lagging(source, value))}
      />
      <Toggle
        label="Vanish"
        subject={source.label}
        is_on={condition.is_silent}
        on.toggle={console.act(:set_silent(source, value))}
      />
      <Toggle
        label="Lie"
        subject={source.label}
        is_on={condition.lie != 0}
        on.toggle={console.act(:set_lie(source, if value { usual_lie } else { 0 }))}
      />
    </fieldset>
    <button
      class="small ghost"
      aria-label="{@removal}: {source.label}"
      on.click={console.act(:set_removed(source, not condition.is_removed))}
    >
      {@removal}
    </button>
  </div>
}

view VoteLane(poll: Poll) {
  live needed = majority_of(poll.asked)

  <div id="votes" class="lane">
    <div class="name">"Votes" <small>"{@needed} needed"</small></div>
    <div class="track">
      for i, step in vote_steps(poll.heard()) key i {
        <Bar
          class="step"
          class.majority={step.votes >= @needed}
          style.height="{step.votes * 100 / Source.all.size}%"
          span={step.span.relative_to(poll.at)}
          scale={around_truth}
        />
      }
      <span class="needed" style.bottom="{@needed * 100 / Source.all.size}%"></span>
    </div>
    <p class="caption">
      "Each source votes for every time in its bar. Drag a bar's handle to make it lie."
    </p>
  </div>
}

view ResultLane(station: Station) {
  <div id="result" class="lane">
    <div class="name">"Result"</div>
    <div class="track">
      <Bar
        class="possible"
        span={station.outlined.relative_to(station.last_poll.at)}
        scale={around_truth}
      />
      if station.server.clock.agreement is some(found) {
        <Bar class="best" span={found.best.relative_to(station.last_poll.at)} scale={around_truth}/>
      }
    </div>
    <p class="caption">
      "The server steers for the solid range, and judges filings by the outlined one."
    </p>
  </div>
}

fn finding(station: Station) -> Text {
  (name, poll) = (station.office.label, station.last_poll)
  adrift = "so {name} is unsynchronized and its uncertainty is growing."
  if station.is_unplugged { return "Its cable is unplugged, {adrift}" }
  if poll.asked == 0 { return "Every source has been removed, {adrift}" }
  found = station.server.clock.agreement else return "No majority agrees, {adrift}"

  count = if poll.asked == 1 {
    "One source is left, with none to check it"
  } else {
    "{found.votes} of {poll.asked} sources agree"
  }

  if not found.possible.has(poll.at) {
    return "{count}. The result is false, and {name} has no way to tell."
  }

  if found.best.has(poll.at) { return "{count}, and {name} is steering for that range." }
  "{count}. A lie is pulling {name} off course, but its outlined range still holds the true time."
}
