// Writes a card as an email.

import time { Date }
import ./decks { Card }
import ./outgoing { Addresses }
import ./tags { Tag }

const instructions = """
  Recall the answer, and scroll down to check it. Then reply with a grade as
  the first thing in your message. Put any note on the grade's line.
  """

pub fn write(card: Card, note: Str, addresses: Addresses, day: Date, now: Moment) -> Text {
  tag = Tag { topic: :card(card.id), day }
  outgoing.compose(tag, card.front, body(card, note), addresses, now)
}

// Each side has a label, so that a card such as "3" can't pass for a grade even if a mail program
// copies it into a reply with no quotation marks. The instructions come before the answer to keep
// it out of an inbox's preview, which skips blank lines.
fn body(card: Card, note: Str) -> Text {
  gap = "\n".repeat(outgoing.gap_lines)
  note_line = if note.is_empty() { "" } else { "Your note: {note}\n" }
  "Question: {card.front}\n\n{instructions}\n\n{outgoing.grade_scale}\n{gap}"
    + "Answer: {card.back}\n{note_line}"
}
