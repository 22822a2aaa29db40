// The tag that each flashcard and sheet carries, by which its replies are recognized.

import time { Date }

const tag_prefix = "vocab-"
const sheet_prefix = "sheet-"
const date_size = "YYYY-MM-DD".size

// The longest id that smtp puts in a Message-ID.
const max_tag_size = 60

// Names one day's email for a card or a sheet. It's in that email's Message-ID and in its subject.
pub data Tag { topic: Topic, day: Date }
pub type Topic = card(card_id: Text) | sheet(deck_id: Text)

pub Tag is Shown {
  fn text(self) -> Text {
    match @topic {
      :card(card_id) => "{tag_prefix}{@day}-{card_id}"
      :sheet(deck_id) => "{tag_prefix}{@day}-{sheet_prefix}{deck_id}"
    }
  }
}

// Whether a tag can be mailed and found again. One with a deck id that was edited by hand may not.
pub fn Tag.is_usable(self) -> Bool {
  text = "{self}"
  text.size <= max_tag_size
    and text.bytes.all(byte => byte.is_letter() or byte.is_digit() or byte == '-')
    and find_tag(text) == self
}

// Finds the last tag in a Message-ID or a subject.
pub fn find_tag(text: Str) -> Tag? {
  text.split_text(tag_prefix).list()[1..].filter_map(parse_tag).pop()
}

// A flashcard's or a sheet's Message-ID is just its tag and a domain. A reply's may be built from
// that.
pub fn is_own_id(message_id: Str) -> Bool {
  local_part = message_id.cut('@').0
  find_tag(local_part) is some(tag) and local_part == "{tag}" and match tag.topic {
    :card(card_id) => card_id.bytes.all(byte => byte.to_digit(16) is not none)
    :sheet(deck_id) => deck_id.bytes.all(byte => byte.is_letter() or byte.is_digit())
  }
}

fn parse_tag(after_prefix: Str) -> Tag? {
  date = after_prefix.first_bytes(date_size)
  day = try Date.parse(date)
  rest = try after_prefix[date.size..].strip_prefix("-")
  name = try rest.split_in(ascii_set("@]")).first()
  if name.strip_prefix(sheet_prefix) is some(deck_id) { return Tag { topic: :sheet(deck_id), day } }
  Tag { topic: :card(name), day }
}
