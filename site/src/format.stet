// How times are written. Each takes milliseconds.

const day = 86_400_000

// As in 23:59:58.
pub fn to_second(time: Int) -> Text {
  seconds = time.floor_mod(day) / 1000
  "{(seconds / 3600).zero_pad(2)}:{(seconds / 60 % 60).zero_pad(2)}:{(seconds % 60).zero_pad(2)}"
}

// As in .040.
pub fn fraction(time: Int) -> Text { ".{time.floor_mod(1000).zero_pad(3)}" }

pub fn to_milli(time: Int) -> Text { to_second(time) + fraction(time) }

// As in 1.250 s.
pub fn length(millis: Int) -> Text { "{millis.abs() / 1000}{fraction(millis.abs())} s" }

pub fn offset(millis: Int) -> Text { sign(millis) + length(millis) }

// As in 0.600 s behind, to go before whatever it's measured from.
pub fn lead(millis: Int) -> Text {
  if millis < 0 { "{length(millis)} behind" } else { "{length(millis)} ahead of" }
}

pub fn signed(number: Int) -> Text { "{sign(number)}{number.abs()}" }

fn sign(number: Int) -> Text {
  if number < 0 { "−" } else if number > 0 { "+" } else { "" }
}

expect (to_milli(-1), to_milli(0)) == ("23:59:59.999", "00:00:00.000")
expect to_milli(-61_960) == "23:58:58.040"
expect (offset(-50), offset(0), offset(1250)) == ("−0.050 s", "0.000 s", "+1.250 s")
expect (lead(-1), lead(1250)) == ("0.001 s behind", "1.250 s ahead of")
