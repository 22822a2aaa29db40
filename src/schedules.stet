// What is remembered between runs: each card's progress, and which replies have been applied.
part schedule_rules

import json { Json }
import time { Date }
import ./answers { Answer }
import ./sm2 { Progress }

// How far a card's progress may be ahead of the replies that are remembered, as it is if someone
// has filled in a schedule by hand.
const head_start = 1_000_000

// More days than lie between any two dates.
const calendar_days = 7_000_000

// A reply that has been understood. `asked` is the day of the flashcard or sheet that it answers.
// `marks` are by the cards' fronts, in the order typed.
pub data Review { message_id: Text, asked: Date, answered: Date, marks: Map<Text, Mark> }
pub data Mark { answer: Answer, is_in_deck: Bool }

// A card that has been reviewed. `note` is the latest one that the learner wrote, or is empty.
pub data Entry { progress: Progress, reviewed: Date, note: Text }

// An applied review has an effect for each of its marks.
pub type Outcome = applied(Map<Text, Effect>) | already_applied

// `lowers_ease` is true just for a failure that has lowered the card's ease.
pub type Effect = rescheduled(entry: Entry, lowers_ease: Bool) | not_due | left_deck

// The maps' keys are cards' fronts. A card that leaves the deck stays here, in case it comes back.
pub type Schedule {
  pub readonly entries: Map<Text, Entry>,
  pub readonly last_written: Map<Text, Date>,
  pub readonly applied: Set<Text>,
  pub readonly sheet_days: Set<Date> = Set(),  // The days whose sheets have been written.

  // The days whose failures have lowered each card's ease. All are kept, since a mailbox with more
  // replies from any of them may turn up later.
  pub readonly lowered_on: Map<Text, List<Date>> = Map(),
}
  // Each reply adds at most 1 to a card's repetitions and ease, so no run can reach these limits,
  // as it could fixed ones. They keep SM-2's arithmetic from overflowing on a damaged file.
  claim is_within_reach(@entries, @applied)

  // A Message-ID is never forgotten.
  claim every method {
    every id in (old @applied) { @applied.has(id) }
  }

  // Nor is a day that has had its sheet.
  claim every method {
    every day in (old @sheet_days) { @sheet_days.has(day) }
  }

  // Only a reply changes a card's progress.
  claim every method except [apply, apply_all] {
    identical(@entries, old @entries) and identical(@lowered_on, old @lowered_on)
  }

  // A day that has lowered a card's ease is never forgotten.
  claim every method {
    every front: Text {
      every day in days_lowered(old self, front) { days_lowered(self, front).has(day) }
    }
  }

spec fn is_within_reach(entries: Map<Text, Entry>, applied: Set<Text>) -> Bool {
  every _, entry in entries { is_within(entry, head_start + applied.size) }
}

spec fn is_within(entry: Entry, limit: Int) -> Bool {
  entry.progress.repetitions <= limit
    and entry.progress.ease.units <= 100 * limit
    and entry.progress.interval_days <= calendar_days * limit
}

pub Schedule is Json { is_saved = true }

pub fn Schedule.new() -> Schedule {
  Schedule { entries: Map(), last_written: Map(), applied: Set() }
}

// Returns none if that's after the year 9999.
pub fn Entry.due(self) -> Date? {
  claim if result is some(day) { time.days_between(@reviewed, day) == @progress.interval_days }

  @reviewed.plus_days(@progress.interval_days)
}

pub fn Schedule.is_due(self, front: Str, day: Date) -> Bool {
  // A new card is always due, and any other from the day that's printed for it on.
  claim result == match @entries.get(front) {
    none => true
    some(reviewed) => reviewed.due() is some(first_day) and day >= first_day
  }

  entry = @entries.get(front) else return true
  time.days_between(entry.reviewed, day) >= entry.progress.interval_days
}

pub fn Schedule.note(self, front: Str) -> Str { @entries.get(front)?.note else "" }

// Whether a card should be written today, on a sheet or as a flashcard.
pub fn Schedule.needs_writing(self, front: Str, today: Date) -> Bool {
  @is_due(front, today) and @last_written.get(front) != today
}

pub fn Schedule.mark_written(edit self, front: Str, today: Date) {
  claim identical(@entries, old @entries) and identical(@applied, old @applied)
  claim @last_written.get(front) == today
  claim every other: Text {
    other == front or @last_written.get(other) == (old @last_written).get(other)
  }

  @last_written[front] = today
}

pub fn Schedule.mark_sheet_written(edit self, fronts: [Text], today: Date) {
  claim identical(@entries, old @entries) and identical(@applied, old @applied)
  claim @sheet_days.has(today)
  claim every front: Text {
    @last_written.get(front)
      == if fronts.has(front) { today } else { (old @last_written).get(front) }
  }

  @sheet_days.add(today)
  for front in fronts { @last_written[front] = today }
}

pub fn Schedule.apply_all(edit self, reviews: [Review]) -> List<Outcome> {
  claim never panics
  claim result.size == reviews.size
  claim every review in reviews { @applied.has(review.message_id) }
  claim if every review in reviews { (old @applied).has(review.message_id) } {
    identical(self, old self)
  }

  claim is_result(self, old self, reviews)
  claim identical(@last_written, old @last_written)

  // A card that no new reply answers is left as it was.
  claim every front: Text {
    @entries.get(front) == (old @entries).get(front) or any at, review in reviews {
      answer_to(review, front) is not none and is_new_at(old self, reviews, at)
    }
  }

  // A new grade under 3 starts its card again.
  claim every at, review in reviews {
    every front: Text {
      if is_new_at(old self, reviews, at) and is_failed(review, front) {
        rescheduled_to(result[at], front) is some(entry)
          and entry.progress.repetitions == 0
          and entry.progress.interval_days == 1
      }
    }
  }

  // Failing several copies of a card in one sitting lowers its ease once at most.
  claim every at, outcome in result {
    every front: Text {
      if rescheduled_to(outcome, front) is some(entry)
          and is_failed(reviews[at], front)
          and has_only_copies_after(reviews, at, front) {
        @entries.get(front)?.progress.ease == entry.progress.ease
      }
    }
  }

  // What a card's last counted reply left is what's kept.
  claim every at, outcome in result {
    every front: Text {
      if rescheduled_to(outcome, front) is some(entry) {
        @entries.get(front) == entry
          or any later in at + 1..reviews.size { rescheduled_to(result[later], front) is not none }
      }
    }
  }

  claim every at, outcome in result {
    (outcome is :already_applied) == not is_new_at(old self, reviews, at)
  }

  var outcomes = List<Outcome>()
  for at, review in reviews {
    invariant every id: Text { @applied.has(id) == is_seen(old self, reviews[..at], id) }
    invariant every front: Text {
      standing_in(self, front) == standing_after(old self, reviews, at, front)
    }

    invariant every earlier, outcome in outcomes {
      every front: Text {
        if rescheduled_to(outcome, front) is some(entry)
            and is_failed(reviews[earlier], front)
            and has_only_copies_after(reviews, earlier, front) {
          @entries.get(front) is some(kept)
            and kept.progress.ease == entry.progress.ease
            and kept.progress.repetitions == 0
            and kept.progress.interval_days == 1
            and kept.reviewed >= reviews[earlier].answered
        }
      }
    }

    outcomes.push(@apply(review))
  }

  outcomes
}

// Applying the same replies again leaves the schedule exactly as it was.
pub fn twice_is_once(take schedule: Schedule, reviews: [Review]) -> ProofOnly<Bool> {
  claim result

  _ = schedule.apply_all(reviews)
  spec once = schedule
  _ = schedule.apply_all(reviews)
  proof_only(identical(schedule, once))
}

// One day's failures lower a card's ease once at most, whatever is applied between them.
pub fn lowers_once_a_day(
  take schedule: Schedule,
  front: Text,
  first: Review,
  between: [Review],
  second: Review,
) -> ProofOnly<Bool> {
  claim result

  spec at_start = schedule
  _ = schedule.apply(first)
  spec did_first_lower = is_failed(first, front) and is_harder(schedule, at_start, front)
  _ = schedule.apply_all(between)
  spec before_second = schedule
  _ = schedule.apply(second)
  spec did_second_lower = is_failed(second, front) and is_harder(schedule, before_second, front)
  proof_only(not (did_first_lower and did_second_lower and first.answered == second.answered))
}

fn Schedule.apply(edit self, review: Review) -> Outcome {
  spec is_new = not (old @applied).has(review.message_id)
  claim never panics
  claim @applied.has(review.message_id)
  claim every id: Text {
    id == review.message_id or @applied.has(id) == (old @applied).has(id)
  }

  claim if not is_new { identical(self, old self) }
  claim identical(@last_written, old @last_written)
  claim (result is :already_applied) == not is_new

  // Every card that the reply grades gets its own grade, and no other card changes.
  claim every front: Text {
    if is_new and answer_to(review, front) is some(answer) {
      standing_in(self, front) == graded(standing_in(old self, front), answer, review)
    } else {
      rescheduled_to(result, front) is none
        and days_lowered(self, front) == days_lowered(old self, front)
    }
  }

  claim every front: Text {
    if rescheduled_to(result, front) is some(entry) {
      @entries.get(front) == entry
    } else {
      @entries.get(front) == (old @entries).get(front)
    }
  }

  claim every front: Text {
    if is_new and is_failed(review, front) {
      rescheduled_to(result, front) is some(entry)
        and entry.progress.repetitions == 0
        and entry.progress.interval_days == 1
    }
  }

  claim every front, mark in review.marks {
    if is_new {
      result is :applied(made) and made.get(front) == (old self).effect(front, mark, review)
    }
  }

  claim every front: Text {
    if rescheduled_to(result, front) is not none and review.asked <= review.answered {
      not @is_due(front, review.asked)
    }
  }

  if @applied.has(review.message_id) { return :already_applied }

  // Every effect is worked out before any is stored, since `effect` is proved for a schedule that
  // this reply hasn't touched. Its id then raises the limits by the one step that a card may grow.
  var effects = Map<Text, Effect>()
  for front, mark in review.marks {
    invariant every done: Text {
      if review.marks.get(done) is some(its_mark) and not _rest.has(done) {
        effects.get(done) == @effect(done, its_mark, review)
      } else {
        not effects.has(done)
      }
    }

    effects[front] = @effect(front, mark, review)
  }

  @applied.add(review.message_id)
  for front, effect in effects {
    invariant every done: Text {
      if effects.get(done) is some(:rescheduled(entry, lowers_ease)) and not _rest.has(done) {
        @entries.get(done) == entry
          and days_lowered(self, done)
            == days_lowered(old self, done) + if lowers_ease { [entry.reviewed] } else { [] }
      } else {
        @entries.get(done) == (old @entries).get(done)
          and days_lowered(self, done) == days_lowered(old self, done)
      }
    }

    :rescheduled(entry, lowers_ease) = effect else continue
    if lowers_ease { @lowered_on.get_or_insert(front, []).push(entry.reviewed) }
    @entries[front] = entry
  }

  :applied(effects)
}

// What one mark of a new review does to its card.
fn Schedule.effect(self, front: Str, mark: Mark, review: Review) -> Effect {
  spec grade = mark.answer.grade
  spec after = graded(standing_in(self, front), mark.answer, review)
  claim never panics
  claim (result is :left_deck) == not mark.is_in_deck

  // Once a flashcard has been graded, passing it again can't put its card further off.
  claim (result is :not_due)
    == (mark.is_in_deck and grade >= 3 and not @is_due(front, review.asked))

  claim if result is :rescheduled(entry, lowers_ease) {
    standing_of(entry, days_lowered(self, front) + if lowers_ease { [entry.reviewed] } else { [] })
      == after
  }

  claim if result is :rescheduled(entry, _) { is_within(entry, head_start + @applied.size + 1) }
  claim if result is :rescheduled(entry, _)
      and @is_due(front, review.asked)
      and (grade >= 3 or not days_lowered(self, front).has(review.answered)) {
    entry.progress == (@entries.get(front)?.progress else Progress.new()).after(grade)
  }

  if not mark.is_in_deck { return :left_deck }

  // An unanswered card is written every morning. Passing each copy mustn't count as a new review.
  was_due = @is_due(front, review.asked)
  if sm2.is_pass(mark.answer.grade) and not was_due { return :not_due }

  // The limits on a card grow with the replies applied. No Set holds this many, and the proof needs
  // that to see that an ease times an interval fits in an Int.
  prove @applied.size < 1 << 32

  // Only a due card's interval grows, and that one fits between two dates.
  prove if was_due and @entries.get(front)?.progress is some(last) {
    last.interval_days * last.ease.units <= calendar_days * last.ease.units
  }

  @rescheduled(front, mark.answer, review.answered, was_due)
}

inline fn Schedule.rescheduled(
  self,
  front: Str,
  answer: Answer,
  day: Date,
  was_due: Bool,
) -> Effect {
  before = @entries.get(front)
  last = before?.progress else Progress.new()
  is_failure = not sm2.is_pass(answer.grade)

  // Failing another copy of a card that has just been failed is still the same lapse. So is any
  // failure from a day that has already lowered its ease.
  is_same_lapse = is_failure
    and ((last.repetitions == 0 and not was_due) or @lowered_on.get(front)?.has(day) == true)
  progress = if is_same_lapse { last.restarted() } else { last.after(answer.grade) }
  note = if answer.note.is_empty() { before?.note else "" } else { answer.note }
  :rescheduled(Entry { progress, reviewed: day, note }, is_failure and progress.ease < last.ease)
}
