import ./span { Span }

// Midnight. A filing that arrives on the very stroke is still on time.
pub const deadline = 0

pub table Verdict | label: Str {
  on_time         | "On time"
  uncertain       | "Uncertain"
  late            | "Late"
}

// Calls a filing from the range of times at which it could have arrived. Its stamp has no say.
pub fn judge(possible: Span) -> Verdict {
  claim (result == :late) == (every time: Int {
    if possible.has(time) { time > deadline }
  })

  claim (result == :on_time) == (every time: Int {
    if possible.has(time) { time <= deadline }
  })

  if possible.earliest > deadline { return :late }
  if possible.latest <= deadline { :on_time } else { :uncertain }
}

// Whether the verdict says something false of a filing that truly arrived at this time.
pub fn Verdict.miscalls(self, arrived: Int) -> Bool {
  claim result == (self == if arrived <= 0 { Verdict.late } else { Verdict.on_time })

  match self {
    :on_time => arrived > deadline
    :uncertain => false
    :late => arrived <= deadline
  }
}
