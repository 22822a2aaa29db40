// Notices a message that has another joined to it, as after `cat *.eml`.

import extra/mime
import ./incoming { Mail }

// Whether another message follows this one's text, as it does if saved messages were joined with no
// "From " line between them. A quotation may copy the header of an earlier message in the
// conversation, and an attachment may be a message, so those don't count.
pub fn has_joined_message(mail: Mail) -> Bool {
  message = mail.root
  tail = after_parts(message, mail.bytes) else message.body
  is_html = message.headers.content_type() == "text/html"
  earlier = Set.of(incoming.earlier_ids(message.headers))
  (copied_ids(tail, is_html) + run_on_ids(tail)).any(id => not earlier.has(id))
}

// What follows a multipart's last part. The parser misses a closing boundary that has another
// message on its line.
fn after_parts(message: mime.Part, bytes: [u8]) -> [u8]? {
  if not message.is_multipart { return none }
  last = try message.parts.last()
  boundary = message.headers.param_lossy("content-type", "boundary") else return bytes[last.end..]
  message.body.cut_bytes("\n--{boundary}--").1 else bytes[last.end..]
}

const id_label = "message-id:"

// The ids of the Message-ID fields that begin a line. A field may be folded onto the next line.
fn copied_ids(text: [u8], is_html: Bool) -> List<Text> {
  var ids = List<Text>(), rest = text
  while rest.cut('\n') is (line, some(after)) {
    rest = after
    if not line.first_items(id_label.size).equals_no_case_ascii(id_label) { continue }
    next = after.cut('\n').0

    // In a field that's part of the HTML, the next tag would pass for the id.
    if is_html and bare_id(line[id_label.size..], next) is none { continue }
    if mime.parse_message_ids(concat([line, next])).first() is some(id) { ids.push(id) }
  }

  ids
}

// After a message with no final line break, the next one's Message-ID may begin in the middle of a
// line, even a quoted one. It's told from a quoted field by the rest of its header, which has one
// of the fields that can make it a reply, and isn't quoted.
fn run_on_ids(text: [u8]) -> List<Text> {
  var ids = List<Text>()
  if not text.lower_ascii().contains(id_label) { return ids }

  // These describe the lines below this one, as far as the next blank one.
  var has_reply_field = false, has_quotation = false
  lines = text.lines()
  for at, line in reverse lines {
    lower = line.lower_ascii()
    if has_reply_field
        and not has_quotation
        and lower.find_last_bytes(id_label) is some(start)
        and not is_name_prefix(line[..start])
        and bare_id(line[start + id_label.size..], lines[at + 1]) is some(id) {
      ids.push(id)
    }

    if line.trim().is_empty() {
      has_reply_field = false
      has_quotation = false
    }

    if ["in-reply-to:", "references:", "subject:"].any(label => lower.starts_with(label)) {
      has_reply_field = true
    }

    if line.starts_with(">") or lower.contains("</blockquote") { has_quotation = true }
  }

  ids
}

// As in "X-Original-Message-ID", which is another field.
fn is_name_prefix(before: [u8]) -> Bool {
  before.last_items(2) is [letter, '-'] and letter.is_letter()
}

// The id, if a field's value is just that and perhaps a comment, as it is in a real header.
fn bare_id(value: [u8], next_line: [u8]) -> Text? {
  unfolded = if value.trim().is_empty() { next_line.trim() } else { value.trim() }
  after_id = (try (try unfolded.strip_prefix("<")).cut('>').1).trim_start()
  if not after_id.is_empty() and not after_id.starts_with("(") { return none }
  mime.parse_message_ids(unfolded).first()
}
