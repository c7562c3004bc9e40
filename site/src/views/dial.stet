// The courthouse clock, which is only for show.
pub view Dial(time: Int) {
  <svg viewBox="-50 -50 100 100" width="52" aria-hidden="true" stroke-linecap="round">
    <circle r="46" fill="var(--ivory)" stroke="var(--brass)" stroke-width="6"/>
    <g stroke="var(--night)">
      for hour in 0..12 {
        <line y1="-38" y2="-33" stroke-width="2" transform="rotate({hour * 30})"/>
      }
      <line y2="-22" stroke-width="6" transform="rotate({angle(time, 43_200_000)})"/>
      <line y2="-33" stroke-width="4" transform="rotate({angle(time, 3_600_000)})"/>
    </g>
    <line
      y1="9"
      y2="-38"
      stroke="#b5402f"
      stroke-width="2"
      transform="rotate({angle(time, 60_000)})"
    />
  </svg>
}

fn angle(time: Int, full_turn: Int) -> F64 {
  F64(time.floor_mod(full_turn)) * 360.0 / F64(full_turn)
}

expect angle(-15_000, 60_000) == 270.0
