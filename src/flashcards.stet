// Writes a card as an email, with a tag by which its replies are recognized.

import smtp
import time { Date }
import extra/mime
import ./decks { Card }

const sender_name = "Flashcards"
const tag_prefix = "vocab-"
const sheet_prefix = "sheet-"
const date_size = "YYYY-MM-DD".size

// The longest id that smtp puts in a Message-ID.
const max_tag_size = 60

// Enough blank lines to keep the answer off the first screen.
pub const gap_lines = 30

const instructions = """
  Recall the answer, and scroll down to check it. Then reply with a grade as
  the first thing in your message. Put any note on the grade's line.
  """

pub const grade_scale = "  5 = perfect\n"
  + "  4 = right, after a pause\n"
  + "  3 = right, with difficulty\n"
  + "  2 = wrong, but the answer felt easy\n"
  + "  1 = wrong, but the answer was familiar\n"
  + "  0 = no idea"

// Names one day's email for a card or a sheet. It's in that email's Message-ID and in its subject.
pub data Tag { topic: Topic, day: Date }
pub type Topic = card(card_id: Text) | sheet(deck_id: Text)

pub Tag is Shown {
  fn text(self) -> Text {
    match @topic {
      :card(card_id) => "{tag_prefix}{@day}-{card_id}"
      :sheet(deck_id) => "{tag_prefix}{@day}-{sheet_prefix}{deck_id}"
    }
  }
}

// Whether a tag can be mailed and found again. One with a deck id that was edited by hand may not.
pub fn Tag.is_usable(self) -> Bool {
  text = "{self}"
  text.size <= max_tag_size
    and text.bytes.all(byte => byte.is_letter() or byte.is_digit() or byte == '-')
    and find_tag(text) == self
}

// Finds the last tag in a Message-ID or a subject.
pub fn find_tag(text: Str) -> Tag? {
  text.split_text(tag_prefix).list()[1..].filter_map(parse_tag).pop()
}

// A flashcard's or a sheet's Message-ID is just its tag and a domain. A reply's may be built from
// that.
pub fn is_own_id(message_id: Str) -> Bool {
  local_part = message_id.cut('@').0
  find_tag(local_part) is some(tag) and local_part == "{tag}" and match tag.topic {
    :card(card_id) => card_id.bytes.all(byte => byte.to_digit(16) is not none)
    :sheet(deck_id) => deck_id.bytes.all(byte => byte.is_letter() or byte.is_digit())
  }
}

// Whether a message has the sender's name and the subject that `compose` gives one. A mail service
// keeps those, even if it replaces the Message-ID and the address.
pub fn has_own_heading(headers: mime.Headers) -> Bool {
  mime.parse_mailboxes_lossy(headers.get("from") else []).any(from => from.name == sender_name)
    and find_tag(headers.get_text("subject") else "") is not none
}

fn parse_tag(after_prefix: Str) -> Tag? {
  date = after_prefix.first_bytes(date_size)
  day = try Date.parse(date)
  rest = try after_prefix[date.size..].strip_prefix("-")
  name = try rest.split_in(ascii_set("@]")).first()
  if name.strip_prefix(sheet_prefix) is some(deck_id) { return Tag { topic: :sheet(deck_id), day } }
  Tag { topic: :card(name), day }
}

// The learner's replies go back to `sender`.
pub data Addresses { sender: smtp.Address, learner: smtp.Address }

pub fn write(card: Card, note: Str, addresses: Addresses, day: Date, now: Moment) -> Text {
  compose(Tag { topic: :card(card.id), day }, card.front, body(card, note), addresses, now)
}

pub fn compose(tag: Tag, title: Str, text: Str, addresses: Addresses, now: Moment) -> Text {
  mail = smtp.Mail {
    sender: smtp.Mailbox { name: sender_name, address: addresses.sender },
    to: [smtp.Mailbox { name: "", address: addresses.learner }],
    subject: "{title} [{tag}]",
    text,
    // This asks for no out-of-office replies (RFC 3834).
    headers: [smtp.Header { name: "Auto-Submitted", value: "auto-generated" }],
  }

  var message = ""
  mail.write(now, "{tag}", edit message) catch e { panic("a deck's cards are safe to mail: {e}") }
  message
}

// Each side has a label, so that a card such as "3" can't pass for a grade even if a mail program
// copies it into a reply with no quotation marks. The instructions come before the answer to keep
// it out of an inbox's preview, which skips blank lines.
fn body(card: Card, note: Str) -> Text {
  gap = "\n".repeat(gap_lines)
  note_line = if note.is_empty() { "" } else { "Your note: {note}\n" }
  "Question: {card.front}\n\n{instructions}\n\n{grade_scale}\n{gap}Answer: {card.back}\n{note_line}"
}
