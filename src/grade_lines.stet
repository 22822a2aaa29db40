// Reads the numbered grades and notes from the text of a reply to a sheet.

import unicode
import ./answers { Answer }
import ./quoting

pub data Numbered { number: Int, answer: Answer }

pub data NoGradeLine {}

NoGradeLine is Shown {
  fn text(self) -> Text {
    "its new text doesn't begin with a number and its grade, as in 3: 2"
  }
}

// `number` is text, since it may be too large for an Int.
pub data BadNumber { number: Text, flaw: Flaw }

pub table Flaw     | message: Str {
  repeated         | "is repeated"
  not_on_sheet     | "isn't on that sheet"
  no_grade         | "has no grade from 0 to 5 on its line"
  several_grades   | "seems to have more than one grade"
  runs_on          | "has a note that runs on to a line that begins with a digit"
  below_colon      | "is below a line with a colon, which may begin a quoted message"
  like_attribution | "can't be told from the start of the quoted message"
}

BadNumber is Shown {
  fn text(self) -> Text { "number {@number} {@flaw.message}" }
}

// Returns an answer for each grade line, in the order typed.
pub fn read(text: Str) -> List<Numbered> {
  spec all_lines = quoting.trimmed_lines(text)
  spec own_lines = quoting.split(all_lines).own

  // Each number has the grade on its own line, and that line is new text.
  claim if succeeds {
    every given in result {
      any at in 0..own_lines.size {
        quoting.is_new_text(all_lines, at) and is_read_at(given, own_lines, at)
      }
    }
  }

  // No grade line of the new text is left out.
  claim if succeeds { result.size == own_lines.count(is_grade_line) }
  claim if succeeds {
    every at, line in own_lines {
      if is_grade_line(line) {
        any given in result { is_read_at(given, own_lines, at) }
      }
    }
  }

  // No grade comes from below what may be a copied header or an attribution, in any wording.
  claim if succeeds {
    every at, line in own_lines {
      if is_grade_line(line) {
        every above in 0..at { not is_stray_colon(own_lines, above) }
      }
    }
  }

  lines = quoting.trimmed_lines(text)
  quoting.Split { own, ending } = quoting.split(lines)
  sections = to_sections(own)

  // A reply is reported for the first flaw that's found, so the order of these checks shows.
  check_ending(ending, sections.last())
  first = own.first_where(line => not quoting.is_gap(line)) else fail answers.Unclear.no_own_text
  if not is_grade_line(first) { fail NoGradeLine {} }
  numbered = sections.map(section => section.read())
  for at in 1..sections.size {
    if sections[at - 1].may_begin_quotation() { fail sections[at].bad_number(:below_colon) }
  }

  numbered
}

// A grade line, and the lines below it as far as the next. `digits` are its number, and `graded` is
// the rest of it. The first `note_size` of the lines below go on with its note.
data Section { digits: Str, graded: Str, below: [Str], note_size: Size }
  where note_size <= below.size

fn to_sections(own: [Str]) -> List<Section> {
  var sections = List<Section>()
  for at, line in own {
    (digits, graded) = split_number(line) else continue
    rest = own[at + 1..]
    below = rest[..rest.find_where(is_grade_line) else rest.size]
    sections.push(Section { digits, graded, below, note_size: quoting.paragraph_size(below) })
  }

  sections
}

fn Section.read(self) -> Numbered {
  if flaw_in(@digits, @graded, @below) is some(flaw) { fail @bad_number(flaw) }
  note = @below[..@note_size]
  @check_note(note)
  number = to_number(@digits) else panic("flaw_in has read it")
  Numbered { number, answer: answers.from_lines(@graded, note) }
}

// Returns none if a grade line has a number that a sheet could have, and one clear grade.
fn flaw_in(digits: Str, graded: Str, below: [Str]) -> Flaw? {
  if to_number(digits) is none { return :not_on_sheet }
  reason = try answers.why_unclear(graded, below)
  if reason is :no_grade { :no_grade } else { :several_grades }
}

// A line such as "2 3" or "(2) 3" may be another card's grade, so a note can't run on to one.
fn Section.check_note(self, lines: [Str]) {
  if lines.any(begins_with_number) { fail @bad_number(:runs_on) }
}

// Not every wording of a copied header or an attribution can be known, but nearly all have a colon.
// The grades below one may be old or new, so neither reading them nor leaving them out is safe.
fn Section.may_begin_quotation(self) -> Bool {
  @below[@note_size..].any(line => not quoting.is_quoted(line) and quoting.has_colon(line))
}

fn Section.bad_number(self, flaw: Flaw) -> BadNumber { BadNumber { number: @digits, flaw } }

// The learner's own line can look like an attribution, as "2:" or "(2) no idea:" does above a
// quotation. To end the new text there would apply just part of the reply, and to read on might
// take a grade from a quotation.
fn check_ending(ending: [Str], last: Section?) {
  for line in ending {
    (digits, graded) = split_number(line) else continue
    flaw = flaw_in(digits, graded, [])

    // A real attribution may begin like a grade line too, with "8:00" or "5. jan. 2027".
    after_number = line[digits.size..]
    is_date = flaw is not none and after_number.starts_with(".") and quoting.has_date(line)
    if is_minutes(after_number) or is_date { continue }
    fail BadNumber { number: digits, flaw: flaw else :like_attribution }
  }

  // With no gap above the ending, any of its lines that can't be a date may be more of the note.
  if last is some(section) and section.note_size == section.below.size {
    section.check_note(ending.filter(line => not may_be_date(line)))
  }
}

fn may_be_date(line: Str) -> Bool { quoting.begins_with_digit(line) or quoting.has_date(line) }

fn is_minutes(text: Str) -> Bool {
  text.chars.get(1) is some(tens)
    and text.chars.get(2) is some(ones)
    and unicode.is_digit(tens)
    and unicode.is_digit(ones)
}

fn is_grade_line(line: Str) -> Bool { split_number(line) is not none }

// Returns the digits of a grade line's number, and the text that should begin with its grade. Lines
// have been trimmed, so a full stop at the end may have had a space after it.
fn split_number(line: Str) -> (Str, Str)? {
  claim if result is not none { not line.starts_with(">") }

  (digits, after_number) = unicode.split_prefix_where(line, unicode.is_digit)
  if digits.is_empty() { return none }
  mark = try after_number.chars.first()
  rest = after_number[mark.utf8_size()..]
  is_full_stop = mark == '.' and (rest.chars.first() else ' ').is_space()
  if quoting.is_colon(mark) or is_full_stop { (digits, quoting.trimmed(rest)) } else { none }
}

// Returns none if it's too large. The digits may be in any script, as a grade's may.
fn to_number(digits: Str) -> Int? {
  var number = 0
  for digit in digits.chars {
    number = try (try number.checked_mul(10)).checked_add(try unicode.digit_value(digit))
  }

  number
}

fn begins_with_number(line: Str) -> Bool {
  quoting.begins_with_digit(line) or begins_with_bracketed_number(line)
}

// As the sheet's own lines do, with "(2)".
fn begins_with_bracketed_number(line: Str) -> Bool {
  inside = line.strip_prefix("(") else line.strip_prefix("（") else return false
  (digits, rest) = unicode.split_prefix_where(inside, unicode.is_digit)
  not digits.is_empty() and rest.chars.first() is some(')' | '）')
}

// An unquoted line with a colon, which is neither a grade line nor part of a note.
spec fn is_stray_colon(lines: [Str], at: Int) -> Bool {
  0 <= at < lines.size
    and (lines[at].contains(":") or lines[at].contains("："))
    and not lines[at].starts_with(">")
    and not is_in_answer(lines, at)
}

// A grade line, or one below it with no blank or quoted line in between.
spec fn is_in_answer(lines: [Str], at: Int) -> Bool {
  0 <= at < lines.size
    and not lines[at].is_empty()
    and not lines[at].starts_with(">")
    and (is_grade_line(lines[at]) or (at > 0 and is_in_answer(lines, at - 1)))
}

// The number and the grade are those of the line at `at`. The note is from that line and from those
// directly below it that aren't blank, quoted or grade lines.
spec fn is_read_at(given: Numbered, lines: [Str], at: Int) -> Bool {
  0 <= at < lines.size and is_read_from(given, lines[at], lines[at + 1..])
}

spec fn is_read_from(given: Numbered, line: Str, below: [Str]) -> Bool {
  split_number(line) is some((digits, rest))
    and to_number(digits) == given.number
    and any size in 0..=below.size {
      answers.is_read_from(given.answer, rest, below[..size]) and every under in below[..size] {
        not under.is_empty() and not under.starts_with(">") and not is_grade_line(under)
      }
    }
}
