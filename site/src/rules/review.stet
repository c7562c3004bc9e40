// A second look at when a filing arrived, once its server may know the time better.
import ./span { Span }
import ./verdict { Verdict, judge }

pub data Review { possible: Span, is_contradicted: Bool }

pub fn Review.verdict(self) -> Verdict { judge(@possible) }

// Weighs a filing's first range against its server's look back.
pub fn review_of(first: Span, look_back: Span) -> Review {
  claim result.is_contradicted == not (any time: Int { first.has(time) and look_back.has(time) })
  claim if not result.is_contradicted {
    every time: Int {
      result.possible.has(time) == (first.has(time) and look_back.has(time))
    }
  }

  spec would_go_back_on_its_word = first.latest <= 0 and look_back.earliest > 0
  claim if result.is_contradicted and not would_go_back_on_its_word { result.possible == look_back }
  claim if would_go_back_on_its_word {
    result.possible.earliest == first.earliest and result.possible.latest == look_back.latest
  }

  if first.overlaps(look_back) {
    return Review { possible: first.narrowed_to(look_back), is_contradicted: false }
  }

  // A filer who was told "on time" has relied on it, so the worst that they can hear is
  // "uncertain".
  if judge(first) == :on_time and judge(look_back) == :late {
    return Review { possible: first.widened_to(look_back), is_contradicted: true }
  }

  Review { possible: look_back, is_contradicted: true }
}
