// An email that the learner has saved, and what its header says.

import zone
import extra/mime
import ./tags { Tag }

pub table Unreadable | message: Str {
  no_tag             | "it doesn't answer a flashcard"
  automatic          | "it was sent by a program"
  no_message_id      | "it has no Message-ID, so it couldn't be told from a repeat"
  damaged            | "it's damaged or incomplete"
  no_readable_text   | "it has no plain text, so set your mail program to send that too"
}

// A message is parsed once, and this is passed to all that look at it.
pub type Mail {
  pub readonly bytes: [u8],
  pub readonly root: mime.Part,
  pub readonly is_damaged: Bool,
  uncut_headers: mime.Headers?,
}

pub fn parse(bytes: [u8]) -> Mail {
  spec parsed = mime.parse(bytes, mime.Limits {})
  claim result.bytes == bytes and identical(result.root, parsed.0)
  claim result.is_damaged == not parsed.1.is_empty()
  claim identical(
    result.whole_headers(),
    if result.is_damaged { mime.Headers.parse(bytes) } else { parsed.0.headers },
  )

  (root, problems) = mime.parse(bytes, mime.Limits {})
  is_damaged = not problems.is_empty()

  // The damage may be a header that's too long, which the parser cuts short.
  uncut_headers = if is_damaged { mime.Headers.parse(bytes) } else { none }
  Mail { bytes, root, is_damaged, uncut_headers }
}

// Even a message that can't be read is known by its Message-ID, and is reported by its subject.
pub fn Mail.whole_headers(self) -> read mime.Headers { @uncut_headers else @root.headers }

pub fn message_id(headers: mime.Headers) -> Text? {
  ids_in(headers, "message-id").first_where(id => not id.is_empty())
}

// The nearest flashcard or sheet in the conversation is the one answered. The subject is a last
// resort, for mail services that replace a Message-ID.
pub fn answered_tag(headers: mime.Headers) -> Tag? {
  places = ids_in(headers, "in-reply-to")
    + ids_in(headers, "references").reversed()
    + [headers.get_text("subject") else ""]
  places.filter_map(place => tags.find_tag(place)).first()
}

// The earlier messages in its conversation.
pub fn earlier_ids(headers: mime.Headers) -> List<Text> {
  ids_in(headers, "in-reply-to") + ids_in(headers, "references")
}

fn ids_in(headers: mime.Headers, field: Str) -> List<Text> {
  mime.parse_message_ids(headers.get(field) else [])
}

// An out-of-office reply such as "2 weeks away" isn't a grade.
pub fn is_automatic(headers: mime.Headers) -> Bool {
  submitted = headers.get("auto-submitted") else return false
  not submitted.lower_ascii().starts_with("no")
}

pub fn sent_at(headers: mime.Headers) -> Moment? {
  zone.parse_email_date(try headers.get_text("date"))?.moment()
}
