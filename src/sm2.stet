// The SM-2 algorithm, which turns a grade into the wait before a card's next review.

import json { Json }

pub type Grade = Int where 0 <= it <= 5
pub type Ease = Decimal(2)

const min_ease: Ease = 1.3

// How well a card is known.
pub type Progress {
  pub readonly repetitions: Int,
  pub readonly interval_days: Int,
  pub readonly ease: Ease,
}
  claim @ease >= 1.3
  claim @repetitions >= 0 and @interval_days >= 0
  claim @repetitions == 0 or @interval_days >= 1

pub Progress is Json, Equal

// A card that has never been reviewed.
pub fn Progress.new() -> Progress { Progress { repetitions: 0, interval_days: 0, ease: 2.5 } }

pub fn is_pass(grade: Grade) -> Bool { grade >= 3 }

// SM-2's formula, 0.1 - (5 - grade) * (0.08 + (5 - grade) * 0.02), for each grade.
table ease_change(grade: Grade) -> Ease {
  0 => -0.80
  1 => -0.54
  2 => -0.32
  3 => -0.14
  4 => 0.00
  5 => 0.10
}

pub inline fn Progress.after(self, grade: Grade) -> Progress {
  claim result.ease.units == max(130, @ease.units + 10 - (5 - grade) * (8 + (5 - grade) * 2))
  claim if grade < 3 { result.repetitions == 0 and result.interval_days == 1 }
  claim if grade >= 3 { result.repetitions == @repetitions + 1 }
  claim if grade >= 3 and @repetitions == 0 { result.interval_days == 1 }
  claim if grade >= 3 and @repetitions == 1 { result.interval_days == 6 }
  claim if grade >= 3 and @repetitions >= 2 {
    -50 < 100 * result.interval_days - @interval_days * @ease.units <= 50
  }

  // A word that was hard to recall is never marked as easier.
  claim if grade <= 3 { result.ease <= @ease }

  // Remembering a well-known word never brings it back sooner.
  claim if grade >= 3 and @repetitions >= 2 { result.interval_days >= @interval_days }

  ease = max(@ease + ease_change(grade), min_ease)
  if not is_pass(grade) { return Progress { repetitions: 0, interval_days: 1, ease } }

  interval_days = match @repetitions {
    0 => 1
    1 => 6
    else => (@ease * @interval_days).to_int(:half_up)
  }

  Progress { repetitions: @repetitions + 1, interval_days, ease }
}

// Starts the card again, as a grade under 3 does, but leaves its ease as it is.
pub inline fn Progress.restarted(self) -> Progress {
  Progress { repetitions: 0, interval_days: 1, ease: @ease }
}
