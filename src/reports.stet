// The words that the commands print.

import printf
import time { Date }
import unicode
import ./decks { Card, Deck }
import ./inboxes { Inbox, Problem }
import ./schedules { Entry, Outcome, Review, Schedule }
import ./sheets { Sheet }

pub fn problem_line(problem: Problem) -> Text {
  printf.replace_control_chars(
    "{problem.file}:{problem.line}: skipped \"{problem.subject}\": {problem.reason}"
  )
}

// A repeat has no lines, and is only counted.
pub fn review_lines(review: Review, outcome: Outcome) -> List<Text> {
  :applied(effects) = outcome else return []
  review.marks.map((front, mark) => {
    effect = match effects[front] {
      :rescheduled(entry, _) => "next due {due_text(entry)}"
      :not_due => "not counted, since that review was already graded"
      :left_deck => "not counted, since it has left the deck"
    }

    "{printf.replace_control_chars(front)}: grade {mark.answer.grade}, {effect}"
  })
}

pub fn reply_totals(inbox: Inbox, outcomes: [Outcome]) -> Text {
  repeats = outcomes.count(outcome => outcome is :already_applied)
  "Replies: {outcomes.size - repeats} new, {inbox.seen_before + repeats} seen before, "
    + "{inbox.problems.size} not understood."
}

pub fn sheet_line(sheet: Sheet, day: Date) -> Text {
  "Wrote a sheet for {day}: {sheet.fronts.size - sheet.new_count} to review, "
    + "{sheet.new_count} new, {sheet.waiting} waiting."
}

pub fn card_table(deck: Deck, schedule: Schedule) -> Text {
  var rows: List<List<Text>> = [["card", "due", "interval", "repetitions", "ease", "note"]]
  for _, card in deck.cards_by_id { rows.push(card_row(card, schedule.entries.get(card.front))) }
  unicode.format_table(rows, [:left, :left, :right, :right, :right, :left])
}

fn card_row(card: Card, reviewed: Entry?) -> List<Text> {
  front = printf.replace_control_chars(card.front)
  entry = reviewed else return [front, "new"]
  [
    front,
    due_text(entry),
    "{entry.progress.interval_days}",
    "{entry.progress.repetitions}",
    "{entry.progress.ease}",
    printf.replace_control_chars(entry.note),
  ]
}

fn due_text(entry: Entry) -> Text {
  claim Date.parse(result) == entry.due()

  if entry.due() is some(day) { "{day}" } else { "after 9999" }
}
