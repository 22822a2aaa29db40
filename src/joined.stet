// Notices a message that has another joined to it, as after `cat *.eml`.

import extra/mime
import ./incoming { Mail }

const id_label = "message-id:"

// Whether another message follows this one's text, as it does if saved messages were joined with no
// "From " line between them. A quotation may copy the header of an earlier message in the
// conversation, and an attachment may be a message, so those don't count.
pub fn has_joined_message(mail: Mail) -> Bool {
  message = mail.root
  tail = after_parts(message, mail.bytes) else message.body
  if not tail.lower_ascii().contains(id_label) { return false }

  is_html = message.headers.content_type() == "text/html"
  earlier = Set.of(incoming.earlier_ids(message.headers))
  header_ids(tail, is_html).any(id => not earlier.has(id))
}

// What follows a multipart's last part. The parser misses a closing boundary that has another
// message on its line.
fn after_parts(message: mime.Part, bytes: [u8]) -> [u8]? {
  if not message.is_multipart { return none }
  last = try message.parts.last()
  boundary = message.headers.param_lossy("content-type", "boundary") else return bytes[last.end..]
  message.body.cut_bytes("\n--{boundary}--").1 else bytes[last.end..]
}

// The ids of the Message-ID fields that may be in a header, and not in a quotation of one.
fn header_ids(text: [u8], is_html: Bool) -> List<Text> {
  var ids = List<Text>(), below = LinesBelow {}
  lines = text.split('\n').list()
  for at in reverse 1..lines.size {
    line = lines[at - 1]
    next = lines[at]
    below.add_above(next)

    // In a field that's part of the HTML, the next tag would pass for the id.
    if line.first_items(id_label.size).equals_no_case_ascii(id_label)
        and field_id(line, next, must_be_bare: is_html) is some(id) {
      ids.push(id)
    }

    // After a message with no final line break, the next one's field may begin in the middle of a
    // line, even a quoted one. It's told from a quoted field by the rest of its header.
    if below.may_be_header()
        and line.lower_ascii().find_last_bytes(id_label) is some(start)
        and not is_name_prefix(line[..start])
        and field_id(line[start..], next, must_be_bare: true) is some(id) {
      ids.push(id)
    }
  }

  ids
}

// Describes the lines below some line, as far as the next blank one.
type LinesBelow { has_reply_field: Bool = false, has_quotation: Bool = false }

fn LinesBelow.add_above(edit self, line: [u8]) {
  if line.trim().is_empty() { self = LinesBelow {} }

  lower = line.lower_ascii()
  if ["in-reply-to:", "references:", "subject:"].any(label => lower.starts_with(label)) {
    @has_reply_field = true
  }

  if line.starts_with(">") or lower.contains("</blockquote") { @has_quotation = true }
}

fn LinesBelow.may_be_header(self) -> Bool { @has_reply_field and not @has_quotation }

// As in "X-Original-Message-ID", which is another field.
fn is_name_prefix(before: [u8]) -> Bool {
  before.last_items(2) is [letter, '-'] and letter.is_letter()
}

// The id in a Message-ID field, which may be folded onto the next line. A bare field has just its
// id and perhaps a comment, as one in a real header does.
fn field_id(field: [u8], next_line: [u8], must_be_bare: Bool) -> Text? {
  if not must_be_bare {
    return mime.parse_message_ids(concat([field, next_line])).first()
  }

  value = field[id_label.size..].trim()
  unfolded = if value.is_empty() { next_line.trim() } else { value }
  after_id = (try (try unfolded.strip_prefix("<")).cut('>').1).trim_start()
  if not after_id.is_empty() and not after_id.starts_with("(") { return none }
  mime.parse_message_ids(unfolded).first()
}
