import ../console
import ../format
import ../rules/server { max_drift }
import ../sim/station { Station }
import ./drift_chart { DriftChart }
import ./slider { Slider }
import ./toggle { Toggle }

pub view ServerCard(station: Station, chart_half_height: Int) {
  live clock = station.server.clock
  live overshoot = @clock.possible().overshoot(@clock.stamp())

  <section
    id="server-{station.office.name}"
    class="panel"
    class.adrift={not @clock.is_synchronized()}
  >
    <header>
      <h2>{station.office.label}</h2>
      <div class="reading digits">{format.to_milli(@clock.stamp())}</div>
      if @clock.is_synchronized() {
        <span class="status success">"Synchronized"</span>
      } else {
        <span class="status warning">"Unsynchronized"</span>
      }
    </header>
    <dl>
      <div><dt>"Uncertainty"</dt><dd>"±{format.length(@clock.uncertainty())}"</dd></div>
      <div><dt>"Really off by"</dt><dd>{format.offset(station.server.error())}</dd></div>
      <div><dt>"Correction"</dt><dd>{speed_text(@clock.speed_change())}</dd></div>
    </dl>
    <p class="overshoot caption">
      if @overshoot != 0 { "It reads {format.lead(@overshoot)} its range." }
    </p>
    <DriftChart
      name={station.office.label}
      history={station.history}
      half_height={chart_half_height}
    />
    <Controls station={station}/>
  </section>
}

view Controls(station: Station) {
  live office = station.office
  live drift = station.server.drift

  <div class="controls">
    <button
      class="small file"
      aria-label="File now: {@office.label}"
      on.click={console.file_now(@office)}
    >
      "File now"
    </button>
    <Toggle
      label="Unplug"
      subject={@office.label}
      is_on={station.is_unplugged}
      data-tip="Cut it off from every source"
      on.toggle={console.act(:set_unplugged(@office, value))}
    />
    <button
      class="small"
      aria-label="Jump: {@office.label}"
      data-tip="Throw its clock a second ahead"
      on.click={console.act(:jump(@office))}
    >
      "Jump"
    </button>
    <button
      class="small"
      aria-label="Set clock: {@office.label}"
      data-tip="Go straight to the time that it's steering for"
      on.click={console.act(:set_clock(@office))}
    >
      "Set clock"
    </button>
    <div class="crystal">
      <Slider
        class="slider"
        aria-label="Drift: {@office.label}"
        min={-max_drift}
        max={max_drift}
        position={@drift}
        on.slide={console.drag(:set_drift(@office, value))}
      />
      <span class="drift caption">"Drift {format.signed(@drift)} ms/s"</span>
    </div>
  </div>
}

fn speed_text(per_thousand: Int) -> Text {
  if per_thousand == 0 { return "none" }
  percent = (F64(per_thousand.abs()) / 10.0).to_fixed(1)
  if per_thousand > 0 { "{percent}% fast" } else { "{percent}% slow" }
}

expect (speed_text(-50), speed_text(0), speed_text(3)) == ("5.0% slow", "none", "0.3% fast")
