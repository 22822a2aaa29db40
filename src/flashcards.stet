// Writes a card as an email, with a tag by which its replies are recognized.

import smtp
import time { Date }
import extra/mime
import ./decks { Card }

const sender_name = "Flashcards"
const tag_prefix = "vocab-"
const date_size = "YYYY-MM-DD".size

// Enough blank lines to keep the answer off the first screen.
const gap_lines = 30

const instructions = """
  Recall the answer, and scroll down to check it. Then reply with a grade as
  the first thing in your message. Put any note on the grade's line.

    5 = perfect
    4 = right, after a pause
    3 = right, with difficulty
    2 = wrong, but the answer felt easy
    1 = wrong, but the answer was familiar
    0 = no idea
  """

// Names one day's email for one card. It's in that email's Message-ID and in its subject.
pub data Tag { card_id: Text, day: Date }

pub Tag is Shown {
  fn text(self) -> Text { "{tag_prefix}{@day}-{@card_id}" }
}

// Finds the last tag in a Message-ID or a subject.
pub fn find_tag(text: Str) -> Tag? {
  text.split_text(tag_prefix).list()[1..].filter_map(parse_tag).pop()
}

// A flashcard's Message-ID is just its tag and a domain. A reply's may be built from that.
pub fn is_own_id(message_id: Str) -> Bool {
  local_part = message_id.cut('@').0
  find_tag(local_part) is some(tag)
    and local_part == "{tag}"
    and tag.card_id.bytes.all(byte => byte.to_digit(16) is not none)
}

// Whether a message has the sender's name and the subject that `write` gives one. A mail service
// keeps those, even if it replaces the Message-ID and the address.
pub fn has_own_heading(headers: mime.Headers) -> Bool {
  mime.parse_mailboxes_lossy(headers.get("from") else []).any(from => from.name == sender_name)
    and find_tag(headers.get_text("subject") else "") is not none
}

fn parse_tag(after_prefix: Str) -> Tag? {
  date = after_prefix.first_bytes(date_size)
  day = try Date.parse(date)
  rest = try after_prefix[date.size..].strip_prefix("-")
  Tag { card_id: try rest.split_in(ascii_set("@]")).first(), day }
}

// The learner's replies go back to `sender`.
pub data Addresses { sender: smtp.Address, learner: smtp.Address }

pub fn write(card: Card, note: Str, addresses: Addresses, day: Date, now: Moment) -> Text {
  tag = Tag { card_id: card.id, day }
  mail = smtp.Mail {
    sender: smtp.Mailbox { name: sender_name, address: addresses.sender },
    to: [smtp.Mailbox { name: "", address: addresses.learner }],
    subject: "{card.front} [{tag}]",
    text: body(card, note),
    // This asks for no out-of-office replies (RFC 3834).
    headers: [smtp.Header { name: "Auto-Submitted", value: "auto-generated" }],
  }

  var message = ""
  mail.write(now, "{tag}", edit message) catch e { panic("a deck's cards are safe to mail: {e}") }
  message
}

// Each side has a label, so that a card such as "3" can't pass for a grade even if a mail program
// copies it into a reply with no quotation marks. The instructions come before the answer to keep
// it out of an inbox's preview, which skips blank lines.
fn body(card: Card, note: Str) -> Text {
  gap = "\n".repeat(gap_lines)
  note_line = if note.is_empty() { "" } else { "Your note: {note}\n" }
  "Question: {card.front}\n\n{instructions}\n{gap}Answer: {card.back}\n{note_line}"
}
