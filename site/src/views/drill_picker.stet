import widgets/tabs
import ../console
import ../sim/drill { Drill, briefing }

pub view DrillPicker() {
  live chosen = console.replay.drill

  <div>
    <tabs.Tabs
      id="drills"
      aria-label="Drills"
      items={Drill.all}
      selected={@chosen}
      on.select={console.switch_to(value)}
    >
      view label(drill) { {drill.label} }
    </tabs.Tabs>
    <tabs.Panel id="drills" class="briefing">{briefing(@chosen)}</tabs.Panel>
  </div>
}
