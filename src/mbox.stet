// Splits a mailbox file into its messages.

// `line` is where the message starts in the file, counting from 1.
pub data Message { line: Int, bytes: List<u8> }

// Calls `handle` with each message of an mbox file, or with the one message of any other file.
// Nothing is escaped in a single message, so its "From " and ">From " lines are just its text.
pub fn each_message(name: Str, file: [u8], handle: fn(Message)) {
  if is_mbox(name, file) { return split_mbox(file, handle) }
  bytes = only_message(file)
  if not bytes.is_empty() { handle(Message { line: 1, bytes }) }
}

// Some programs begin an .eml file with a "From " line too, so that line alone doesn't settle it.
pub fn is_mbox(name: Str, file: [u8]) -> Bool {
  claim if name.ends_with(".eml") { not result }

  not name.lower_ascii().ends_with(".eml") and without_bom(file).trim_start().starts_with("From ")
}

pub fn only_message(file: [u8]) -> [u8] {
  // Only what comes before the header is left out.
  claim file.ends_with(result)
  claim if file.first() is some(byte) and byte.is_letter() and not file.starts_with("From ") {
    result == file
  }

  start = without_bom(file).trim_start()
  if start.cut('\n') is (line, some(rest)) and is_separator(line, rest) { rest } else { start }
}

fn without_bom(file: [u8]) -> [u8] { file.strip_prefix("\u{feff}") else file }

fn split_mbox(file: [u8], handle: fn(Message)) {
  var message = Message { line: 1, bytes: [] }, line_number = 0
  var rest = without_bom(file)
  while not rest.is_empty() {
    (line, after) = rest.cut('\n')
    rest = after else []
    line_number += 1
    if is_separator(line, rest) {
      if not message.bytes.is_empty() { handle(message) }
      message = Message { line: line_number, bytes: [] }
    } else if not (message.bytes.is_empty() and line.trim().is_empty()) {
      message.bytes.extend(unescaped(line))
      message.bytes.push('\n')
    }
  }

  if not message.bytes.is_empty() { handle(message) }
}

// Not every program escapes a "From " in a body, so a separator needs a header field after it.
fn is_separator(line: [u8], rest: [u8]) -> Bool {
  if not line.starts_with("From ") { return false }
  name_size = rest.skip(0, field_name_bytes)
  name_size > 0 and rest.get(name_size) == ':'
}

const field_name_bytes = ascii_set_where(byte => byte is '!'..='~' and byte != ':')

// An mbox file adds a ">" to each line that begins "From ", ">From " and so on.
fn unescaped(line: [u8]) -> [u8] {
  marks = line.skip(0, ">")
  if marks > 0 and line[marks..].starts_with("From ") { line[1..] } else { line }
}
