// Reads an email as a reply to a flashcard or a sheet.

import time { Date }
import zone
import extra/mime
import ./answers { Answer }
import ./grade_lines { Numbered }
import ./html_text
import ./outgoing
import ./tags { Tag }

// `asked` is the day of what it answers. `sent` is none if the reply has no readable Date.
pub data Reply { message_id: Text, asked: Date, sent: Moment?, content: Content }

pub type Content =
  | card(card_id: Text, answer: Answer)
  | sheet(deck_id: Text, numbered: List<Numbered>)

pub table Unreadable | message: Str {
  no_tag             | "it doesn't answer a flashcard"
  automatic          | "it was sent by a program"
  no_message_id      | "it has no Message-ID, so it couldn't be told from a repeat"
  damaged            | "it's damaged or incomplete"
  no_readable_text   | "it has no plain text, so set your mail program to send that too"
}

// Returns none for a flashcard or a sheet, since saving a whole conversation saves those too.
pub fn read(bytes: [u8]) -> Reply? {
  spec parsed = mime.parse(bytes, mime.Limits {})

  // The answer is read from the text of an undamaged message, and is never made up.
  claim if succeeds and result is some(reply) {
    parsed.1.is_empty()
      and reply.message_id == message_id(parsed.0.headers)
      and answered_tag(parsed.0.headers) is some(found)
      and reply.asked == found.day
      and match reply.content {
        :card(card_id, answer) =>
          found.topic == :card(card_id) and answer == answers.read(body_text(parsed.0))
        :sheet(deck_id, numbered) =>
          found.topic == :sheet(deck_id) and numbered == grade_lines.read(body_text(parsed.0))
      }
  }

  // Just a flashcard or a sheet is passed over. It has the Message-ID of one, or else is automatic
  // and has the heading of one.
  spec has_own_id = message_id(parsed.0.headers) is some(tagged) and tags.is_own_id(tagged)
  spec is_own_mail =
    has_own_id or (is_automatic(parsed.0.headers) and outgoing.has_own_heading(parsed.0.headers))
  claim (succeeds and result is none) == is_own_mail

  // Any other automatic mail is reported, and so never gives a grade.
  claim if is_automatic(parsed.0.headers) and not is_own_mail { fails }

  (message, problems) = mime.parse(bytes, mime.Limits {})
  headers = message.headers
  id = message_id(headers)
  if id is some(own_id) and tags.is_own_id(own_id) { return none }
  if is_automatic(headers) and outgoing.has_own_heading(headers) { return none }

  tag = answered_tag(headers) else fail Unreadable.no_tag
  if is_automatic(headers) { fail Unreadable.automatic }
  if not problems.is_empty() { fail Unreadable.damaged }
  Reply {
    message_id: id else fail Unreadable.no_message_id,
    asked: tag.day,
    sent: sent_at(headers),
    content: match tag.topic {
      :card(card_id) => :card(card_id, answers.read(body_text(message)))
      :sheet(deck_id) => :sheet(deck_id, grade_lines.read(body_text(message)))
    },
  }
}

// Whether another message follows this one's text, as it does if saved messages were joined with no
// "From " line between them. A quotation may copy the header of an earlier message in the
// conversation, and an attachment may be a message, so those don't count.
pub fn has_joined_message(bytes: [u8]) -> Bool {
  (message, _) = mime.parse(bytes, mime.Limits {})
  tail = after_parts(message, bytes) else message.body
  is_html = message.headers.content_type() == "text/html"
  earlier = Set.of(ids_in(message.headers, "in-reply-to") + ids_in(message.headers, "references"))
  (copied_ids(tail, is_html) + run_on_ids(tail)).any(id => not earlier.has(id))
}

// What follows a multipart's last part. The parser misses a closing boundary that has another
// message on its line.
fn after_parts(message: mime.Part, bytes: [u8]) -> [u8]? {
  if not message.is_multipart { return none }
  last = try message.parts.last()
  boundary = message.headers.param_lossy("content-type", "boundary") else return bytes[last.end..]
  message.body.cut_bytes("\n--{boundary}--").1 else bytes[last.end..]
}

const id_label = "message-id:"

// The ids of the Message-ID fields that begin a line. A field may be folded onto the next line.
fn copied_ids(text: [u8], is_html: Bool) -> List<Text> {
  var ids = List<Text>(), rest = text
  while rest.cut('\n') is (line, some(after)) {
    rest = after
    if not line.first_items(id_label.size).equals_no_case_ascii(id_label) { continue }
    next = after.cut('\n').0

    // In a field that's part of the HTML, the next tag would pass for the id.
    if is_html and bare_id(line[id_label.size..], next) is none { continue }
    if mime.parse_message_ids(concat([line, next])).first() is some(id) { ids.push(id) }
  }

  ids
}

// After a message with no final line break, the next one's Message-ID may begin in the middle of a
// line, even a quoted one. It's told from a quoted field by the rest of its header, which has one
// of the fields that can make it a reply, and isn't quoted.
fn run_on_ids(text: [u8]) -> List<Text> {
  var ids = List<Text>()
  if not text.lower_ascii().contains(id_label) { return ids }

  // These describe the lines below this one, as far as the next blank one.
  var has_reply_field = false, has_quotation = false
  lines = text.lines()
  for at, line in reverse lines {
    lower = line.lower_ascii()
    if has_reply_field
        and not has_quotation
        and lower.find_last_bytes(id_label) is some(start)
        and not is_name_prefix(line[..start])
        and bare_id(line[start + id_label.size..], lines[at + 1]) is some(id) {
      ids.push(id)
    }

    if line.trim().is_empty() {
      has_reply_field = false
      has_quotation = false
    }

    if ["in-reply-to:", "references:", "subject:"].any(label => lower.starts_with(label)) {
      has_reply_field = true
    }

    if line.starts_with(">") or lower.contains("</blockquote") { has_quotation = true }
  }

  ids
}

// As in "X-Original-Message-ID", which is another field.
fn is_name_prefix(before: [u8]) -> Bool {
  before.last_items(2) is [letter, '-'] and letter.is_letter()
}

// The id, if a field's value is just that and perhaps a comment, as it is in a real header.
fn bare_id(value: [u8], next_line: [u8]) -> Text? {
  unfolded = if value.trim().is_empty() { next_line.trim() } else { value.trim() }
  after_id = (try (try unfolded.strip_prefix("<")).cut('>').1).trim_start()
  if not after_id.is_empty() and not after_id.starts_with("(") { return none }
  mime.parse_message_ids(unfolded).first()
}

pub fn message_id(headers: mime.Headers) -> Text? {
  ids_in(headers, "message-id").first_where(id => not id.is_empty())
}

// The nearest flashcard or sheet in the conversation is the one answered. The subject is a last
// resort, for mail services that replace a Message-ID.
fn answered_tag(headers: mime.Headers) -> Tag? {
  places = ids_in(headers, "in-reply-to")
    + ids_in(headers, "references").reversed()
    + [headers.get_text("subject") else ""]
  places.filter_map(place => tags.find_tag(place)).first()
}

fn ids_in(headers: mime.Headers, field: Str) -> List<Text> {
  mime.parse_message_ids(headers.get(field) else [])
}

// An out-of-office reply such as "2 weeks away" isn't a grade.
fn is_automatic(headers: mime.Headers) -> Bool {
  submitted = headers.get("auto-submitted") else return false
  not submitted.lower_ascii().starts_with("no")
}

fn sent_at(headers: mime.Headers) -> Moment? {
  zone.parse_email_date(try headers.get_text("date"))?.moment()
}

// HTML is a last resort, and is never a second opinion on plain text that's unclear.
fn body_text(message: mime.Part) -> Text {
  spec plain_parts = without_files(message).body_parts("text/plain")
  spec has_plain_text = any part in plain_parts { part.headers.content_type() == "text/plain" }
  claim if has_plain_text { html_text.read never called }
  claim if has_plain_text and succeeds { result == plain_text(plain_parts) }

  // No text is taken from a tree that still has a file in it.
  claim before mime.Part.body_parts(searched, _) { has_no_file(searched) }

  if is_file(message.headers) { fail Unreadable.no_readable_text }
  own = without_files(message)
  parts = own.body_parts("text/plain")
  if parts.any(is_plain_text) { plain_text(parts) } else { html_text.read(html_source(own)) }
}

fn is_plain_text(part: mime.Part) -> Bool { part.headers.content_type() == "text/plain" }

// The parts are read as one text, since a quotation can begin in one and go on in the next. For the
// same reason, nothing is read after a part that's left out.
fn plain_text(parts: [mime.Part]) -> Text {
  var texts = List<Text>()
  for part in parts {
    if not is_plain_text(part) { break }
    texts.push(decoded(part))
  }

  if texts.is_empty() { fail Unreadable.no_readable_text }
  texts.join("\n")
}

// Pictures may split the body into parts, which are read as one. An empty block between them ends a
// line without adding a blank one.
fn html_source(message: mime.Part) -> Text {
  var sources = List<Text>()
  for part in message.body_parts("text/html") {
    if part.headers.content_type() == "text/html" { sources.push(decoded(part)) }
  }

  if sources.is_empty() { fail Unreadable.no_readable_text }
  sources.join("<div></div>")
}

// Files are removed before the text is looked for, since `body_parts` would search one that has
// parts, such as a saved web page, and might choose it over the learner's own text.
fn without_files(part: mime.Part) -> mime.Part {
  claim if not is_file(part.headers) { has_no_file(result) }

  var parts = List<mime.Part>()
  for inner in part.parts {
    if not is_file(inner.headers) { parts.push(without_files(inner)) }
  }

  mime.Part { ..part, parts }
}

spec fn has_no_file(part: mime.Part) -> Bool {
  not is_file(part.headers) and every inner in part.parts { has_no_file(inner) }
}

// `file_name` would miss a name that can't be decoded.
fn is_file(headers: mime.Headers) -> Bool {
  params = headers.params("content-disposition") + headers.params("content-type")
  (headers.get("content-disposition") else []).lower_ascii().starts_with("attachment")
    or params.any(((name, _)) => name.cut('*').0 is "filename" | "name")
}

// A damaged encoding could lose a ">", whereas a wrong charset only garbles a note's accents.
fn decoded(part: mime.Part) -> Text {
  _ = part.decoded_body_strict() catch _ { fail Unreadable.damaged }
  part.text_lossy()
}
