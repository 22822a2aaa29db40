// Separates what the learner typed in a reply from what their mail program added to it.

import unicode

// Mail programs wrap a long "On … wrote:" line over as many as this.
const max_attribution_lines = 4

// Chinese and Japanese keyboards type the second.
const colons: [Str; 2] = [":", "："]

// What Outlook calls the From field, in the header that it puts above an unmarked quotation.
const from_labels: List<Text> = [
  "From", "Von", "De", "Da", "Van", "Fra", "Från", "Od", "От", "差出人", "发件人", "보낸 사람",
]

const from_spellings: List<Text> = from_labels + from_labels.map(label => unicode.upper(label))

// The rule in the spec's words. `own_text` leaves out more than this does.
pub spec fn is_new_text(lines: [Str], at: Int) -> Bool {
  0 <= at < lines.size
    and not lines[at].starts_with(">")
    and every line in lines[..at + 1] { not is_on_wrote(line) }
}

// New text with only blank and quoted lines above it.
pub spec fn is_first_new_text(lines: [Str], at: Int) -> Bool {
  is_new_text(lines, at)
    and not lines[at].is_empty()
    and every above in lines[..at] { above.is_empty() or above.starts_with(">") }
}

// Whether `start..end` is the first new line and those directly below it, up to the first blank or
// quoted line, or the end of the new text.
pub spec fn is_first_paragraph(lines: [Str], start: Int, end: Int) -> Bool {
  is_first_new_text(lines, start)
    and start < end <= lines.size
    and (every at in start..end { is_in_paragraph(lines, at) })
    and not is_in_paragraph(lines, end)
}

spec fn is_in_paragraph(lines: [Str], at: Int) -> Bool {
  is_new_text(lines, at) and not lines[at].is_empty() and not ends_own_text(lines[at..])
}

// Whether nothing from the first of these lines on is the learner's.
spec fn ends_own_text(rest: [Str]) -> Bool { not rest.is_empty() and ending_size(rest) is not none }

// The first line is one ASCII digit, and the rest is blank, quoted or part of an earlier message.
pub spec fn is_lone_digit(lines: [Str]) -> Bool {
  lines.size > 0
    and lines[0].size == 1
    and lines[0][0].is_digit()
    and every at in 1..lines.size { lines[at].is_empty() or not is_new_text(lines, at) }
}

// The first word is "On", whatever marks come before it and whatever space follows it. The
// quotation may begin on the same line.
spec fn is_on_wrote(line: Str) -> Bool {
  line.contains("wrote:") and any at in 0..line.size - 2 {
    appears_at(line, "On", at)
      and not line[at + 2].is_letter()
      and every byte in line.bytes[..at] { not byte.is_letter() and not byte.is_digit() }
  }
}

// The lines that the learner typed, trimmed, and without the blank ones. The first `paragraph_size`
// of them have no blank or quoted line between them.
pub data OwnText { lines: List<Str>, paragraph_size: Int }

pub fn own_text(text: Str) -> OwnText {
  spec all_lines = trimmed_lines(text)
  claim every line in result.lines {
    any at, candidate in all_lines { candidate == line and is_new_text(all_lines, at) }
  }

  claim if not result.lines.is_empty() {
    1 <= result.paragraph_size <= result.lines.size and any start in 0..all_lines.size {
      is_first_paragraph(all_lines, start, start + result.paragraph_size)
        and result.lines[..result.paragraph_size] == all_lines[start..start + result.paragraph_size]
    }
  }

  claim if is_lone_digit(all_lines) { result.lines == [all_lines[0]] }

  lines = trimmed_lines(text)
  own = split(lines).own
  start = own.find_where(line => not is_gap(line)) else own.size
  end = start + paragraph_size(own[start..])
  var typed = copy own[start..end]
  for line in own[end..] {
    if not is_gap(line) { typed.push(line) }
  }

  OwnText { lines: typed, paragraph_size: end - start }
}

// `own` is every line above the first that ends the learner's text, even a blank or quoted one.
// `ending` is the lines that were taken for that end, such as those of a wrapped attribution.
pub data Split { own: [Str], ending: [Str] }

pub fn split(lines: [Str]) -> Split {
  spec size = result.own.size
  claim size <= lines.size and result.own == lines[..size]
  claim every line in lines[..size] { not is_on_wrote(line) }
  claim every at in 0..size { not ends_own_text(lines[at..]) }
  claim size == lines.size or ends_own_text(lines[size..])

  for at in 0..lines.size {
    if ending_size(lines[at..]) is some(count) {
      return Split { own: lines[..at], ending: lines[at..at + count] }
    }
  }

  Split { own: lines, ending: [] }
}

// How many lines come before the first that's blank or quoted. A note never goes further.
pub fn paragraph_size(lines: [Str]) -> Size { lines.find_where(is_gap) else lines.size }

pub fn is_gap(line: Str) -> Bool { line.is_empty() or is_quoted(line) }

pub fn is_quoted(line: Str) -> Bool { line.starts_with(">") }

pub fn has_colon(line: Str) -> Bool { colons.any(colon => line.contains(colon)) }

fn ends_with_colon(line: Str) -> Bool { colons.any(colon => line.ends_with(colon)) }

// Returns none if the text doesn't begin with a colon.
pub fn after_colon(text: Str) -> Str? {
  text.strip_prefix(try colons.first_where(colon => text.starts_with(colon)))
}

pub fn trimmed_lines(text: Str) -> List<Str> {
  claim result.size == text.lines().size
  claim every at, line in text.lines() { result[at] == trimmed(line) }

  text.lines().map(trimmed)
}

// Invisible characters are trimmed too, so that one can't hide a quotation mark.
pub fn trimmed(line: Str) -> Str {
  // However a quoted line is indented, it comes out with its mark first.
  claim every at, byte in line.bytes {
    if byte == '>' and every indent in line.bytes[..at] { indent is ' ' | '\t' } {
      result.starts_with(">")
    }
  }

  claim if line.starts_with("On") and line.ends_with("wrote:") { result == line }

  unicode.trim_where(line, is_invisible)
}

fn is_invisible(c: Char) -> Bool { c.is_space() or unicode.is_default_ignorable(c) }

// If the learner's text ends above these lines, returns how many of them show that.
fn ending_size(rest: [Str]) -> Size? {
  require not rest.is_empty()
  claim if result is some(size) { size <= rest.size }
  claim if is_on_wrote(rest[0]) { result is not none }
  claim if rest[0].size == 1 and rest[0][0].is_digit() { result is none }

  if is_divider(rest[0]) or introduces_quotation(rest) { return 1 }

  // A From line with an address may begin either, and then the one that ends first counts.
  match (attribution_size(rest), copied_header_size(rest)) {
    (some(attribution), some(header)) => min(attribution, header)
    (attribution, header) => attribution else header
  }
}

// A signature's start, or a rule such as "-----Original Message-----".
fn is_divider(line: Str) -> Bool {
  line == "--" or ["---", "___", "Sent from my "].any(start => line.starts_with(start))
}

// An attribution is "On … wrote:". In other languages it's known by two of a date, an address and a
// final colon. Some begin with the day of the month, which would otherwise pass for a grade.
fn attribution_size(rest: [Str]) -> Size? {
  require not rest.is_empty()
  claim if is_on_wrote(rest[0]) { result is not none }
  claim if rest[0].size == 1 and rest[0][0].is_digit() { result is none }

  has_when = has_date(rest[0])
  has_who = rest[0].contains("@")
  if has_when and has_who and rest[0].contains("<") { return 1 }

  is_english = begins_with_on(rest[0])
  is_stamped = has_when or has_who
  if not is_english and not is_stamped { return none }

  for at, line in rest.first_items(max_attribution_lines) {
    // A note directly above an attribution isn't the start of it.
    if at > 0 and (line.is_empty() or first_word(line) == "On") { return none }
    if (is_english and line.contains("wrote:")) or (is_stamped and ends_with_colon(line)) {
      return at + 1
    }
  }

  none
}

// An attribution may have neither a date nor an address, as in "Ann wrote:". Then it's known by its
// place, unless the quotation below it has an attribution of its own.
fn introduces_quotation(rest: [Str]) -> Bool {
  [line, ..] = rest else return false
  ends_with_colon(line)
    and not is_quoted(line)
    and rest[1..].first_where(below => not below.is_empty()) is some(next)
    and is_quoted(next)
    and not begins_with_on(next)
}

// Apple Mail quotes the attribution along with the message. Only ASCII is looked at, so that
// neither an unusual space nor one that a wrong charset has garbled can hide it.
fn begins_with_on(line: Str) -> Bool {
  start = line.bytes.find_where(byte => byte.is_letter() or byte.is_digit()) else return false
  line.bytes[start..].starts_with("On") and line.get(start + 2)?.is_letter() != true
}

fn first_word(line: Str) -> Str {
  unquoted = unicode.split_prefix_where(line, c => c == '>' or is_invisible(c)).1
  unicode.split_prefix_where(unquoted, c => not is_invisible(c)).0
}

// A year or a time of day, in the digits of any script that a grade may be in.
pub fn has_date(line: Str) -> Bool {
  claim if line.size == 1 { not result }

  var shape = ""
  for c in line.chars {
    shape.push_char(if unicode.is_digit(c) { '0' } else { c })
  }

  ["0000", "0:00", "00.00"].any(pattern => shape.contains(pattern))
}

// A copied header is a From field, which may be wrapped, and then another field. Returns how many
// lines those take.
fn copied_header_size(rest: [Str]) -> Size? {
  claim if result is not none { rest[0].size > 1 }

  label = try field_label(try rest.first())
  if not from_spellings.any(from => from == label) { return none }

  below = rest[1..]
  wrapped = below[..try below.find_where(line => not may_continue_field(line))]
  next = below[wrapped.size]
  if field_label(next) is none { return none }

  // With no address, these may as well be a note of several lines, such as "From: my textbook".
  may_be_note = not wrapped.is_empty() and not rest[..=wrapped.size].any(line => line.contains("@"))
  if may_be_note and may_follow_note(next) { none } else { wrapped.size + 2 }
}

fn may_continue_field(line: Str) -> Bool { not is_gap(line) and field_label(line) is none }

// A grade line, an attribution or a quoted line.
fn may_follow_note(line: Str) -> Bool {
  begins_with_digit(line) or begins_with_on(line) or is_quoted(line)
}

pub fn begins_with_digit(line: Str) -> Bool {
  line.chars.first() is some(c) and unicode.is_digit(c)
}

// Gmail marks a label that was bold, as in "*From:*".
fn field_label(line: Str) -> Str? {
  claim if result is some(label) { label.size < line.size }

  var label = line
  for colon in colons { label = label.cut_text(colon).0 }
  if label.size == line.size { return none }
  unicode.trim_where(label, c => c == '*' or c.is_space())
}
