// What is remembered between runs: each card's progress, and which replies have been applied.

import json { Json }
import time { Date }
import ./answers { Answer }
import ./sm2 { Progress }

// A reply that has been understood. `asked` is the day of the flashcard that it answers.
pub data Review { message_id: Text, front: Text, asked: Date, answered: Date, answer: Answer }

// A card that has been reviewed. `note` is the latest one that the learner wrote, or is empty.
pub data Entry { progress: Progress, reviewed: Date, note: Text }

pub type Outcome = rescheduled(Entry) | not_due | already_applied

// The maps' keys are cards' fronts. A card that leaves the deck stays here, in case it comes back.
pub type Schedule {
  pub readonly entries: Map<Text, Entry>,
  pub readonly last_written: Map<Text, Date>,
  pub readonly applied: Set<Text>,
}
  // A Message-ID is never forgotten.
  claim every method {
    every id in (old @applied) { @applied.has(id) }
  }

pub Schedule is Json { is_saved = true }

pub fn Schedule.new() -> Schedule {
  Schedule { entries: Map(), last_written: Map(), applied: Set() }
}

// Returns none if that's after the year 9999.
pub fn Entry.due(self) -> Date? { @reviewed.plus_days(@progress.interval_days) }

pub fn Schedule.is_due(self, front: Str, day: Date) -> Bool {
  entry = @entries.get(front) else return true
  time.days_between(entry.reviewed, day) >= entry.progress.interval_days
}

pub fn Schedule.note(self, front: Str) -> Str { @entries.get(front)?.note else "" }

pub fn Schedule.needs_flashcard(self, front: Str, today: Date) -> Bool {
  @is_due(front, today) and @last_written.get(front) != today
}

pub fn Schedule.mark_written(edit self, front: Str, today: Date) { @last_written[front] = today }

pub fn Schedule.apply_all(edit self, reviews: [Review]) -> List<Outcome> {
  var outcomes = List<Outcome>()
  for review in reviews { outcomes.push(@apply(review)) }
  outcomes
}

fn Schedule.apply(edit self, review: Review) -> Outcome {
  if @applied.has(review.message_id) { return :already_applied }
  @applied.add(review.message_id)

  // An unanswered card is written every morning. Passing each copy mustn't count as a new review.
  if sm2.is_pass(review.answer.grade) and not @is_due(review.front, review.asked) {
    return :not_due
  }

  entry = reviewed_entry(@entries.get(review.front), review)
  @entries[review.front] = entry
  :rescheduled(entry)
}

fn reviewed_entry(before: Entry?, review: Review) -> Entry {
  progress = before?.progress else Progress.new()
  note = if review.answer.note.is_empty() { before?.note else "" } else { review.answer.note }
  Entry { progress: progress.after(review.answer.grade), reviewed: review.answered, note }
}
