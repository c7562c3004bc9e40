// All that a server remembers of its reviews. Its filings are given by their index in its list.
import ./review { Review }

// A filing's last review, and whether that or any earlier one called it on time.
pub type ReviewNote { pub readonly review: Review, pub readonly was_on_time_in_review: Bool }
  claim if @review.verdict() == :on_time { @was_on_time_in_review }

pub data ReviewRecord {
  // There's one for each filing that the server had when it last reviewed.
  notes: List<ReviewNote> = [],
  // Whether it was misled then, which only the simulation knows.
  was_misled: Bool = false,
  // How many filings it had at the last review if that skipped it, and otherwise 0.
  skipped_count: Size = 0,
}

// The record once the server has made these reviews, which replace the last ones.
pub fn ReviewRecord.with_reviews(self, reviews: [Review], was_misled: Bool) -> ReviewRecord {
  notes = List.filled_by(reviews.size, i => ReviewNote {
    review: reviews[i],
    was_on_time_in_review: @was_on_time_in_review(i) or reviews[i].verdict() == :on_time,
  })

  ReviewRecord { notes, was_misled, skipped_count: 0 }
}

pub fn ReviewRecord.last_review(self, index: Int) -> Review? { @notes.get(index)?.review }

pub fn ReviewRecord.was_on_time_in_review(self, index: Int) -> Bool {
  @notes.get(index)?.was_on_time_in_review == true
}

pub fn ReviewRecord.was_skipped(self, index: Int) -> Bool { index < @skipped_count }
