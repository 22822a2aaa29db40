// Reads an email as a reply to a flashcard or a sheet.

import time { Date }
import ./answers { Answer }
import ./bodies
import ./grade_lines { Numbered }
import ./incoming { Mail, Unreadable }
import ./outgoing
import ./tags

// `asked` is the day of what it answers. `sent` is none if the reply has no readable Date.
pub data Reply { message_id: Text, asked: Date, sent: Moment?, content: Content }

pub type Content =
  | card(card_id: Text, answer: Answer)
  | sheet(deck_id: Text, numbered: List<Numbered>)

// Returns none for a flashcard or a sheet, since saving a whole conversation saves those too.
pub fn read(mail: Mail) -> Reply? {
  // The answer is read from the text of an undamaged message, and is never made up.
  claim if succeeds and result is some(reply) {
    not mail.is_damaged
      and reply.message_id == incoming.message_id(mail.root.headers)
      and incoming.answered_tag(mail.root.headers) is some(found)
      and reply.asked == found.day
      and match reply.content {
        :card(card_id, answer) =>
          found.topic == :card(card_id) and answer == answers.read(bodies.read(mail.root))
        :sheet(deck_id, numbered) =>
          found.topic == :sheet(deck_id) and numbered == grade_lines.read(bodies.read(mail.root))
      }
  }

  // Just a flashcard or a sheet is passed over. It has the Message-ID of one, or else is automatic
  // and has the heading of one.
  spec has_own_id =
    incoming.message_id(mail.root.headers) is some(tagged) and tags.is_own_id(tagged)
  spec is_automatic = incoming.is_automatic(mail.root.headers)
  spec is_own_mail = has_own_id or (is_automatic and outgoing.has_own_heading(mail.root.headers))
  claim (succeeds and result is none) == is_own_mail

  // Any other automatic mail is reported, and so never gives a grade.
  claim if is_automatic and not is_own_mail { fails }

  headers = mail.root.headers
  id = incoming.message_id(headers)
  if id is some(own_id) and tags.is_own_id(own_id) { return none }
  if incoming.is_automatic(headers) and outgoing.has_own_heading(headers) { return none }

  tag = incoming.answered_tag(headers) else fail Unreadable.no_tag
  if incoming.is_automatic(headers) { fail Unreadable.automatic }
  if mail.is_damaged { fail Unreadable.damaged }
  Reply {
    message_id: id else fail Unreadable.no_message_id,
    asked: tag.day,
    sent: incoming.sent_at(headers),
    content: match tag.topic {
      :card(card_id) => :card(card_id, answers.read(bodies.read(mail.root)))
      :sheet(deck_id) => :sheet(deck_id, grade_lines.read(bodies.read(mail.root)))
    },
  }
}
