// Places times along an axis, for all the drawings.
import ../sim/night { night_end, night_start }

pub data Scale { from: Int, to: Int } where from != to

pub const whole_night = Scale { from: night_start, to: night_end }

// How far along the axis a time is, to three decimals. One that's off the axis stays at its end.
pub fn Scale.percent(self, time: Int) -> F64 {
  (F64(time - @from) * 100.0 / F64(@to - @from)).clamp(0.0, 100.0).round_to(3)
}

expect Scale { from: -100, to: 300 }.percent(0) == 25.0
expect Scale { from: 100, to: -100 }.percent(50) == 25.0
expect Scale { from: 0, to: 10 }.percent(11) == 100.0
