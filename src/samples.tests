// Builds the mail and the saved schedules that several modules' tests start from.
import json
import time { Date }

pub fn january(day: Int) -> Date { Date.of(2027, 1, day) else panic("that's a date") }

// `plain`, `html` and `multipart` each return a part: its Content- fields, a blank line and a body.
pub fn plain(text: Str) -> Text { "Content-Type: text/plain; charset=utf-8\n\n{text}" }

pub fn html(source: Str, has_charset: Bool = true) -> Text {
  "Content-Type: text/html{if has_charset { "; charset=utf-8" } else { "" }}\n\n{source}"
}

pub fn multipart(kind: Str, parts: [Str], boundary: Str = "b") -> Text {
  body = parts.map(part => "--{boundary}\n{part}\n").join("")
  "Content-Type: multipart/{kind}; boundary={boundary}\n\n{body}--{boundary}--\n"
}

// A card in schedule.json, whose numbers may be out of range. `reviewed` is a day in January.
pub data SavedCard {
  front: Text,
  repetitions: Int = 2,
  interval_days: Int = 6,
  ease: Text = "2.5",
  reviewed: Int = 1,
  note: Text = "",
}

// It has only the fields that the first version saved. `written` has the day in January on which
// each front was last written.
pub fn schedule_json(cards: [SavedCard], written: [(Text, Int)] = []) -> Text {
  entries = cards.map(card => """
    {json.quote(card.front)}: \{
      "progress": \{
        "repetitions": {card.repetitions},
        "interval_days": {card.interval_days},
        "ease": {card.ease}
      },
      "reviewed": "{january(card.reviewed)}",
      "note": {json.quote(card.note)}
    }
    """)
  days = written.map(((front, day)) => "{json.quote(front)}: \"{january(day)}\"")
  """
    \{"entries": \{{entries.join(",")}}, "last_written": \{{days.join(",")}}, "applied": []}
    """
}
