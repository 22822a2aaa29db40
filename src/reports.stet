// The words that the commands print.

import printf
import unicode
import ./decks { Card, Deck }
import ./schedules { Entry, Schedule }

pub fn card_table(deck: Deck, schedule: Schedule) -> Text {
  var rows: List<List<Text>> = [["card", "due", "interval", "repetitions", "ease", "note"]]
  for _, card in deck.cards_by_id { rows.push(card_row(card, schedule.entries.get(card.front))) }
  unicode.format_table(rows, [:left, :left, :right, :right, :right, :left])
}

fn card_row(card: Card, reviewed: Entry?) -> List<Text> {
  front = printf.replace_control_chars(card.front)
  entry = reviewed else return [front, "new"]
  [
    front,
    due_text(entry),
    "{entry.progress.interval_days}",
    "{entry.progress.repetitions}",
    "{entry.progress.ease}",
    printf.replace_control_chars(entry.note),
  ]
}

fn due_text(entry: Entry) -> Text {
  if entry.due() is some(day) { "{day}" } else { "after 9999" }
}
