// The bar that shows the true time and moves through the night.
import icons { Icon }
import ../console { Pace }
import ../format
import ../sim/night { night_end, night_start }
import ./dial { Dial }
import ./scale { whole_night }
import ./slider { Slider }

pub view Transport() {
  <section class="transport" aria-label="Playback">
    <div class="true-time">
      <Dial time={console.now}/>
      <div>
        <div class="caption">"True time"</div>
        <div id="true-time" class="digits">{format.to_milli(console.now)}</div>
      </div>
    </div>
    <Buttons/>
    <Timeline/>
    <div class="segmented" role="group" aria-label="Speed">
      for pace in Pace.all {
        <button class="small" aria-pressed={console.pace == pace} on.click={console.set_pace(pace)}>
          {pace.label}
        </button>
      }
    </div>
  </section>
}

view Buttons() {
  <div class="buttons">
    <button class="primary" on.click={console.play_or_pause()}>
      <Icon name={if console.is_playing { icons.pause } else { icons.play }}/>
      if console.is_playing { "Pause" } else if console.is_over { "Replay" } else { "Play" }
    </button>
    <IconButton label="Back 10 seconds" on.click={console.step_back()}>
      <Icon name={icons.rewind}/>
    </IconButton>
    <IconButton label="Go to 23:59:50" on.click={console.go_to_rush()}>
      <Icon name={icons.skip_forward}/>
    </IconButton>
    <IconButton label="Start this drill over" on.click={console.start_over()}>
      <Icon name={icons.rotate_ccw}/>
    </IconButton>
  </div>
}

view IconButton(label: Str, children: view(), ...button) {
  <button class="ghost icon" aria-label={label} data-tip={label} ...>children()</button>
}

view Timeline() {
  <div class="timeline">
    <Slider
      class="slider"
      aria-label="Time of night"
      aria-valuetext={format.to_second(console.now)}
      min={night_start}
      max={night_end}
      step="100"
      position={console.now}
      on.slide={console.pause_at(value)}
    />
    <div class="marks caption" aria-hidden="true">
      for time in night_start..=0 by 60_000 {
        <span class.midnight={time == 0} style.left="{whole_night.percent(time)}%">
          if time == 0 { "Midnight" } else { {format.to_second(time).first_bytes(5)} }
        </span>
      }
    </div>
  </div>
}
