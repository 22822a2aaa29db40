// Reads an email as a reply to a flashcard or a sheet.

import time { Date }
import extra/mime
import ./answers { Answer }
import ./bodies
import ./grade_lines { Numbered }
import ./incoming { Unreadable }
import ./outgoing
import ./tags

// `asked` is the day of what it answers. `sent` is none if the reply has no readable Date.
pub data Reply { message_id: Text, asked: Date, sent: Moment?, content: Content }

pub type Content =
  | card(card_id: Text, answer: Answer)
  | sheet(deck_id: Text, numbered: List<Numbered>)

// Returns none for a flashcard or a sheet, since saving a whole conversation saves those too.
pub fn read(bytes: [u8]) -> Reply? {
  spec parsed = mime.parse(bytes, mime.Limits {})

  // The answer is read from the text of an undamaged message, and is never made up.
  claim if succeeds and result is some(reply) {
    parsed.1.is_empty()
      and reply.message_id == incoming.message_id(parsed.0.headers)
      and incoming.answered_tag(parsed.0.headers) is some(found)
      and reply.asked == found.day
      and match reply.content {
        :card(card_id, answer) =>
          found.topic == :card(card_id) and answer == answers.read(bodies.body_text(parsed.0))
        :sheet(deck_id, numbered) => found.topic == :sheet(deck_id)
          and numbered == grade_lines.read(bodies.body_text(parsed.0))
      }
  }

  // Just a flashcard or a sheet is passed over. It has the Message-ID of one, or else is automatic
  // and has the heading of one.
  spec has_own_id = incoming.message_id(parsed.0.headers) is some(tagged) and tags.is_own_id(tagged)
  spec is_own_mail = has_own_id
    or (incoming.is_automatic(parsed.0.headers) and outgoing.has_own_heading(parsed.0.headers))
  claim (succeeds and result is none) == is_own_mail

  // Any other automatic mail is reported, and so never gives a grade.
  claim if incoming.is_automatic(parsed.0.headers) and not is_own_mail { fails }

  (message, problems) = mime.parse(bytes, mime.Limits {})
  headers = message.headers
  id = incoming.message_id(headers)
  if id is some(own_id) and tags.is_own_id(own_id) { return none }
  if incoming.is_automatic(headers) and outgoing.has_own_heading(headers) { return none }

  tag = incoming.answered_tag(headers) else fail Unreadable.no_tag
  if incoming.is_automatic(headers) { fail Unreadable.automatic }
  if not problems.is_empty() { fail Unreadable.damaged }
  Reply {
    message_id: id else fail Unreadable.no_message_id,
    asked: tag.day,
    sent: incoming.sent_at(headers),
    content: match tag.topic {
      :card(card_id) => :card(card_id, answers.read(bodies.body_text(message)))
      :sheet(deck_id) => :sheet(deck_id, grade_lines.read(bodies.body_text(message)))
    },
  }
}
