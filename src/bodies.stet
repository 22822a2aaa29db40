// Finds the text of a reply among its parts.

import extra/mime
import ./html_text
import ./incoming { Unreadable }

// HTML is a last resort, and is never a second opinion on plain text that's unclear.
pub fn read(message: mime.Part) -> Text {
  spec plain_parts = all_but_files(message).body_parts("text/plain")
  spec has_plain_text = any part in plain_parts { part.headers.content_type() == "text/plain" }
  claim if has_plain_text { html_text.read never called }
  claim if has_plain_text and succeeds { result == plain_text(plain_parts) }

  // No text is taken from a tree that still has a file in it.
  claim before mime.Part.body_parts(searched, _) { has_no_file(searched) }

  if is_file(message.headers) { fail Unreadable.no_readable_text }
  own = without_files(message)
  parts = own.body_parts("text/plain")
  if parts.any(is_plain_text) { plain_text(parts) } else { html_text.read(html_source(own)) }
}

fn is_plain_text(part: mime.Part) -> Bool { part.headers.content_type() == "text/plain" }

// The parts are read as one text, since a quotation can begin in one and go on in the next. For the
// same reason, nothing is read after a part that's left out.
fn plain_text(parts: [mime.Part]) -> Text {
  var texts = List<Text>()
  for part in parts {
    if not is_plain_text(part) { break }
    texts.push(decoded(part))
  }

  if texts.is_empty() { fail Unreadable.no_readable_text }
  texts.join("\n")
}

// Pictures may split the body into parts, which are read as one. An empty block between them ends a
// line without adding a blank one.
fn html_source(message: mime.Part) -> Text {
  var sources = List<Text>()
  for part in message.body_parts("text/html") {
    if part.headers.content_type() == "text/html" { sources.push(decoded(part)) }
  }

  if sources.is_empty() { fail Unreadable.no_readable_text }
  sources.join("<div></div>")
}

// Files are removed before the text is looked for, since `body_parts` would search one that has
// parts, such as a saved web page, and might choose it over the learner's own text.
fn without_files(part: mime.Part) -> mime.Part {
  claim identical(result, all_but_files(part))
  claim if not is_file(part.headers) { has_no_file(result) }

  var parts = List<mime.Part>()
  for inner in part.parts {
    if not is_file(inner.headers) { parts.push(without_files(inner)) }
  }

  mime.Part { ..part, parts }
}

// Every part that isn't a file or inside one, unchanged and in its place. This is for the claims,
// so keep it apart from `without_files`.
spec fn all_but_files(part: mime.Part) -> mime.Part {
  parts =
    part.parts.filter_map(inner => if is_file(inner.headers) { none } else { all_but_files(inner) })
  mime.Part { ..part, parts }
}

spec fn has_no_file(part: mime.Part) -> Bool {
  not is_file(part.headers) and every inner in part.parts { has_no_file(inner) }
}

// `file_name` would miss a name that can't be decoded.
fn is_file(headers: mime.Headers) -> Bool {
  params = headers.params("content-disposition") + headers.params("content-type")
  (headers.get("content-disposition") else []).lower_ascii().starts_with("attachment")
    or params.any(((name, _)) => name.cut('*').0 is "filename" | "name")
}

// A damaged encoding could lose a ">", whereas a wrong charset only garbles a note's accents.
fn decoded(part: mime.Part) -> Text {
  _ = part.decoded_body_strict() catch _ { fail Unreadable.damaged }
  part.text_lossy()
}
