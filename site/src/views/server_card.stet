import ../format
import ../sim/station { Station }

pub view ServerCard(station: Station) {
  live clock = station.server.clock

  <section
    id="server-{station.office.name}"
    class="panel"
    class.adrift={not @clock.is_synchronized()}
  >
    <header>
      <h2>{station.office.label}</h2>
      if @clock.is_synchronized() {
        <span class="status success">"Synchronized"</span>
      } else {
        <span class="status warning">"Unsynchronized"</span>
      }
    </header>
    <div class="reading digits">{format.to_milli(@clock.stamp())}</div>
    <dl>
      <div><dt>"Uncertainty"</dt><dd>"±{format.length(@clock.uncertainty())}"</dd></div>
      <div><dt>"Really off by"</dt><dd>{format.offset(station.server.error())}</dd></div>
      <div><dt>"Running"</dt><dd>{speed_text(@clock.speed_change())}</dd></div>
    </dl>
  </section>
}

fn speed_text(per_thousand: Int) -> Text {
  if per_thousand == 0 { return "steady" }
  percent = (F64(per_thousand.abs()) / 10.0).to_fixed(1)
  if per_thousand > 0 { "{percent}% fast" } else { "{percent}% slow" }
}

expect (speed_text(-50), speed_text(0), speed_text(3)) == ("5.0% slow", "steady", "0.3% fast")
