// Reads the numbered grades and notes from the text of a reply to a sheet.
part grade_line_rules

import unicode
import ./answers { Answer }
import ./quoting

pub data Numbered { number: Int, answer: Answer }

pub data NoGradeLine {}

NoGradeLine is Shown {
  fn text(self) -> Text {
    "its new text doesn't begin with a number and its grade, as in 3: 2"
  }
}

// `number` is text, since it may be too large for an Int.
pub data BadNumber { number: Text, flaw: Flaw }

pub table Flaw     | message: Str {
  repeated         | "is repeated"
  not_on_sheet     | "isn't on that sheet"
  no_grade         | "has no grade from 0 to 5 on its line"
  several_grades   | "seems to have more than one grade"
  runs_on          | "has a note that runs on to a line that begins with a digit"
  below_colon      | "is below a line with a colon, which may begin a quoted message"
  like_attribution | "can't be told from the start of the quoted message"
}

BadNumber is Shown {
  fn text(self) -> Text { "number {@number} {@flaw.message}" }
}

// Returns an answer for each grade line, in the order typed.
pub fn read(text: Str) -> List<Numbered> {
  spec all_lines = quoting.trimmed_lines(text)
  spec own_lines = quoting.split(all_lines).own

  // Each number has the grade on its own line, and that line is new text.
  claim if succeeds {
    every given in result {
      any at in 0..own_lines.size {
        quoting.is_new_text(all_lines, at) and is_read_at(given, own_lines, at)
      }
    }
  }

  // No grade line of the new text is left out.
  claim if succeeds { result.size == own_lines.count(is_grade_line) }
  claim if succeeds {
    every at, line in own_lines {
      if is_grade_line(line) {
        any given in result { is_read_at(given, own_lines, at) }
      }
    }
  }

  // No grade comes from below what may be a copied header or an attribution, in any wording.
  claim if succeeds {
    every at, line in own_lines {
      if is_grade_line(line) {
        every above in 0..at { not is_stray_colon(own_lines, above) }
      }
    }
  }

  // A colon is given as the reason only if there is such a line.
  claim if fails BadNumber { flaw: :below_colon, .. } {
    any at, line in own_lines {
      is_grade_line(line) and any above in 0..at { is_stray_colon(own_lines, above) }
    }
  }

  lines = quoting.trimmed_lines(text)
  quoting.Split { own, ending } = quoting.split(lines)
  sections = to_sections(own)

  // A reply is reported for the first flaw that's found, so keep these checks in this order.
  check_ending(ending, sections.last())
  first = own.first_where(line => not quoting.is_gap(line)) else fail answers.Unclear.no_own_text
  if not is_grade_line(first) { fail NoGradeLine {} }

  var numbered = List<Numbered>()
  for done, section in sections {
    invariant numbered.size == done
    invariant every at, given in numbered { is_read_of(given, sections[at]) }

    numbered.push(section.read())
  }

  prove every at, given in numbered {
    every line_at in 0..own.size {
      if is_section_at(sections[at], own, line_at) { is_read_at(given, own, line_at) }
    }
  } by {
    read_section(given, sections[at], own, line_at)
  }

  // Not every wording of a copied header or an attribution can be known, but nearly all have a
  // colon. The grades below one may be old or new, so neither reading them nor leaving them out is
  // safe.
  if sections.first_where(section => section.is_below_colon) is some(doubtful) {
    fail doubtful.bad_number(:below_colon)
  }

  numbered
}

// A grade line, and what's below it.
data Section {
  digits: Str,           // Its number.
  graded: Str,           // The rest of the line, which should begin with a grade.
  below: [Str],          // The lines down to the next grade line.
  note: [Str],           // The first few of those, which go on with its note.
  is_below_colon: Bool,  // Whether an earlier line has a colon that may begin a quotation.
}

fn to_sections(own: [Str]) -> List<Section> {
  claim result.size == own.count(is_grade_line)
  claim every section in result {
    any at in 0..own.size { is_section_at(section, own, at) }
  }

  claim every at, line in own {
    if is_grade_line(line) {
      any section in result { is_section_at(section, own, at) }
    }
  }

  var sections = List<Section>(), note_end = 0, is_below_colon = false
  for at, line in own {
    invariant is_below_colon == any above in 0..at { is_stray_colon(own, above) }
    invariant is_in_answer(own, at - 1) == (0 < at <= note_end)
    invariant note_end <= own.size and every inside in at..note_end { may_be_in_note(own[inside]) }
    invariant if 0 < note_end < own.size { not may_be_in_note(own[note_end]) }

    invariant every done in 0..at {
      if is_grade_line(own[done]) {
        any section in sections { is_section_at(section, own, done) }
      }
    }

    prove if at < note_end { may_be_in_note(line) and is_in_answer(own, at - 1) }
    prove is_in_answer(own, at) == (is_grade_line(line) or at < note_end)

    if split_number(line) is some((digits, graded)) {
      rest = own[at + 1..]
      below = rest[..rest.find_where(is_grade_line) else rest.size]
      note = below[..quoting.paragraph_size(below)]
      sections.push(Section { digits, graded, below, note, is_below_colon })
      note_end = at + 1 + note.size
    } else if at >= note_end and not quoting.is_quoted(line) and quoting.has_colon(line) {
      is_below_colon = true
    }
  }

  sections
}

fn Section.read(self) -> Numbered {
  claim if succeeds { is_read_of(result, self) }
  claim never fails BadNumber { flaw: :below_colon, .. }

  if flaw_in(@digits, @graded, @below) is some(flaw) { fail @bad_number(flaw) }
  @check_note(@note)
  number = to_number(@digits) else panic("flaw_in has read it")
  Numbered { number, answer: answers.from_lines(@graded, @note) }
}

// Returns none if a grade line has a number that a sheet could have, and one clear grade.
fn flaw_in(digits: Str, graded: Str, below: [Str]) -> Flaw? {
  if to_number(digits) is none { return :not_on_sheet }
  reason = try answers.why_unclear(graded, below)
  if reason is :no_grade { :no_grade } else { :several_grades }
}

// A line such as "2 3" or "(2) 3" may be another card's grade, so a note can't run on to one.
fn Section.check_note(self, lines: [Str]) {
  if lines.any(begins_with_number) { fail @bad_number(:runs_on) }
}

fn Section.bad_number(self, flaw: Flaw) -> BadNumber { BadNumber { number: @digits, flaw } }

// The learner's own line can look like an attribution, as "2:" or "(2) no idea:" does above a
// quotation. To end the new text there would apply just part of the reply, and to read on might
// take a grade from a quotation.
fn check_ending(ending: [Str], last: Section?) {
  claim never fails BadNumber { flaw: :below_colon, .. }

  for line in ending {
    (digits, graded) = split_number(line) else continue
    flaw = flaw_in(digits, graded, [])

    // A real attribution may begin like a grade line too, with "8:00" or "5. jan. 2027".
    after_number = line[digits.size..]
    is_date = flaw is not none and after_number.starts_with(".") and quoting.has_date(line)
    if is_minutes(after_number) or is_date { continue }
    fail BadNumber { number: digits, flaw: flaw else :like_attribution }
  }

  // With no gap above the ending, any of its lines that can't be a date may be more of the note.
  if last is some(section) and section.note.size == section.below.size {
    section.check_note(ending.filter(line => not may_be_date(line)))
  }
}

fn may_be_date(line: Str) -> Bool { quoting.begins_with_digit(line) or quoting.has_date(line) }

fn is_minutes(text: Str) -> Bool {
  text.chars.get(1) is some(tens)
    and text.chars.get(2) is some(ones)
    and unicode.is_digit(tens)
    and unicode.is_digit(ones)
}

fn is_grade_line(line: Str) -> Bool { split_number(line) is not none }

// Returns the digits of a grade line's number, and the text that should begin with its grade.
fn split_number(line: Str) -> (Str, Str)? {
  claim if result is not none { not line.starts_with(">") }

  (digits, after_number) = unicode.split_prefix_where(line, unicode.is_digit)
  if digits.is_empty() { return none }
  rest = try (quoting.after_colon(after_number) else after_full_stop(after_number))
  (digits, quoting.trimmed(rest))
}

// Lines have been trimmed, so a full stop at the end may have had a space after it.
fn after_full_stop(text: Str) -> Str? {
  rest = try text.strip_prefix(".")
  if (rest.chars.first() else ' ').is_space() { rest } else { none }
}

// Returns none if it's too large. The digits may be in any script, as a grade's may.
fn to_number(digits: Str) -> Int? {
  var number = 0
  for digit in digits.chars {
    number = try (try number.checked_mul(10)).checked_add(try unicode.digit_value(digit))
  }

  number
}

fn begins_with_number(line: Str) -> Bool {
  quoting.begins_with_digit(line) or begins_with_bracketed_number(line)
}

// As the sheet's own lines do, with "(2)".
fn begins_with_bracketed_number(line: Str) -> Bool {
  inside = line.strip_prefix("(") else line.strip_prefix("（") else return false
  (digits, rest) = unicode.split_prefix_where(inside, unicode.is_digit)
  not digits.is_empty() and rest.chars.first() is some(')' | '）')
}
