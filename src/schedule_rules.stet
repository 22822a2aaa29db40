// What a run's reviews should do to a card, written for the claims alone. It calls none of the code
// that it judges, so keep the two apart.
part of schedules

// All that's remembered of one card's reviews. `ease` is in hundredths.
pub spec data Standing {
  repetitions: Int,
  interval_days: Int,
  ease: Int,
  reviewed: Date?,
  note: [u8],
  lowered_on: [Date],
}

// The days whose failures have lowered a card's ease.
pub spec fn days_lowered(schedule: Schedule, front: Str) -> [Date] {
  schedule.lowered_on.get(front) else []
}

pub spec fn standing_in(schedule: Schedule, front: Str) -> Standing {
  standing_of(schedule.entries.get(front), days_lowered(schedule, front))
}

pub spec fn standing_of(entry: Entry?, lowered_on: [Date]) -> Standing {
  known = entry else return Standing {
    repetitions: 0,
    interval_days: 0,
    ease: 250,
    reviewed: none,
    note: [],
    lowered_on,
  }

  Standing {
    repetitions: known.progress.repetitions,
    interval_days: known.progress.interval_days,
    ease: known.progress.ease.units,
    reviewed: known.reviewed,
    note: known.note.bytes,
    lowered_on,
  }
}

pub spec fn is_due_on(card: Standing, day: Date) -> Bool {
  reviewed = card.reviewed else return true
  time.days_between(reviewed, day) >= card.interval_days
}

// Whether a card's ease is lower than it was.
pub spec fn is_harder(now: Schedule, before: Schedule, front: Text) -> Bool {
  standing_in(now, front).ease < standing_in(before, front).ease
}

// What a review says of a card. A grade for one that has left the deck doesn't count.
pub spec fn answer_to(review: Review, front: Text) -> Answer? {
  mark = try review.marks.get(front)
  if mark.is_in_deck { mark.answer } else { none }
}

pub spec fn is_failed(review: Review, front: Text) -> Bool {
  answer_to(review, front) is some(answer) and answer.grade < 3
}

pub spec fn rescheduled_to(outcome: Outcome, front: Text) -> Entry? {
  if outcome is :applied(effects) and effects.get(front) is some(:rescheduled(entry, _)) {
    entry
  } else {
    none
  }
}

// SM-2, counted from the day of the reply. A pass counts only if it answers a card that was due. A
// failure leaves the ease as it is if the card has no repetitions and wasn't due, or if another
// from the same day has lowered it.
spec fn graded(card: Standing, answer: Answer, review: Review) -> Standing {
  grade = answer.grade
  if grade >= 3 and not is_due_on(card, review.asked) { return card }

  is_spared = (card.repetitions == 0 and not is_due_on(card, review.asked))
    or card.lowered_on.has(review.answered)
  ease = if grade < 3 and is_spared {
    card.ease
  } else {
    max(130, card.ease + 10 - (5 - grade) * (8 + (5 - grade) * 2))
  }

  Standing {
    repetitions: if grade < 3 { 0 } else { card.repetitions + 1 },
    interval_days: if grade < 3 or card.repetitions == 0 {
      1
    } else if card.repetitions == 1 {
      6
    } else {
      (card.interval_days * card.ease + 50) / 100
    },
    ease,
    reviewed: review.answered,
    note: if answer.note.is_empty() { card.note } else { answer.note.bytes },
    lowered_on: card.lowered_on
      + if grade < 3 and ease < card.ease { [review.answered] } else { [] },
  }
}

// Whether every later reply to the same card answers a copy that had been written by the day of
// this one, and counts from that day or after. That's so of replies that are sent in one sitting.
pub spec fn has_only_copies_after(reviews: [Review], at: Int, front: Text) -> Bool {
  0 <= at < reviews.size and every later in reviews[at + 1..] {
    answer_to(later, front) is none or later.asked <= reviews[at].answered <= later.answered
  }
}

// Whether a Message-ID was applied before the run, or is among these reviews.
pub spec fn is_seen(start: Schedule, reviews: [Review], id: Text) -> Bool {
  start.applied.has(id) or any review in reviews { review.message_id == id }
}

pub spec fn is_new_at(start: Schedule, reviews: [Review], at: Int) -> Bool {
  0 <= at < reviews.size and not is_seen(start, reviews[..at], reviews[at].message_id)
}

// A card after the first `count` reviews.
pub spec fn standing_after(
  start: Schedule,
  reviews: [Review],
  count: Int,
  front: Text,
) -> Standing {
  if count <= 0 { return standing_in(start, front) }
  card = standing_after(start, reviews, count - 1, front)
  if not is_new_at(start, reviews, count - 1) { return card }
  answer = answer_to(reviews[count - 1], front) else return card
  graded(card, answer, reviews[count - 1])
}

// Each new review has been applied to its own cards, once and in order, and nothing else has been.
pub spec fn is_result(end: Schedule, start: Schedule, reviews: [Review]) -> Bool {
  (every id: Text { end.applied.has(id) == is_seen(start, reviews, id) }) and every front: Text {
    standing_in(end, front) == standing_after(start, reviews, reviews.size, front)
  }
}
