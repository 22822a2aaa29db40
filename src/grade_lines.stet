// Reads the numbered grades and notes from the text of a reply to a sheet.

import unicode
import ./answers { Answer }
import ./quoting

pub data Numbered { number: Int, answer: Answer }

pub data NoGradeLine {}

NoGradeLine is Shown {
  fn text(self) -> Text {
    "its new text doesn't begin with a number and its grade, as in 3: 2"
  }
}

// `number` is text, since it may be too large for an Int.
pub data BadNumber { number: Text, flaw: Flaw }

pub table Flaw     | message: Str {
  repeated         | "is repeated"
  not_on_sheet     | "isn't on that sheet"
  no_grade         | "has no grade from 0 to 5 on its line"
  several_grades   | "seems to have more than one grade"
  runs_on          | "has a note that runs on to a line that begins with a digit"
  below_colon      | "is below a line with a colon, which may begin a quoted message"
  like_attribution | "can't be told from the start of the quoted message"
}

BadNumber is Shown {
  fn text(self) -> Text { "number {@number} {@flaw.message}" }
}

// Returns an answer for each grade line, in the order typed.
pub fn read(text: Str) -> List<Numbered> {
  spec all_lines = quoting.trimmed_lines(text)
  spec own_lines = quoting.split(all_lines).own

  // Each number has the grade on its own line, and that line is new text.
  claim if succeeds {
    every given in result {
      any at in 0..own_lines.size {
        quoting.is_new_text(all_lines, at) and is_read_at(given, own_lines, at)
      }
    }
  }

  // No grade line of the new text is left out.
  claim if succeeds { result.size == own_lines.count(is_grade_line) }
  claim if succeeds {
    every at, line in own_lines {
      if is_grade_line(line) {
        any given in result { is_read_at(given, own_lines, at) }
      }
    }
  }

  // No grade comes from below what may be a copied header or an attribution, in any wording.
  claim if succeeds {
    every at, line in own_lines {
      if is_grade_line(line) {
        every above in 0..at { not is_stray_colon(own_lines, above) }
      }
    }
  }

  lines = quoting.trimmed_lines(text)
  quoting.Split { own, ending } = quoting.split(lines)
  check_ending(ending)
  check_last_note(own, ending)

  first = own.first_where(line => not quoting.is_gap(line)) else fail answers.Unclear.no_own_text
  if not is_grade_line(first) { fail NoGradeLine {} }

  var numbered = List<Numbered>()
  for at, line in own {
    invariant every done in 0..at {
      if is_grade_line(own[done]) {
        any given in numbered { is_read_at(given, own, done) }
      }
    }

    if is_grade_line(line) { numbered.push(read_one(line, own[at + 1..])) }
  }

  check_colons(own)
  numbered
}

// Not every wording of a copied header or an attribution can be known, but nearly all have a colon.
// The grades below one may be old or new, so neither reading them nor leaving them out is safe.
fn check_colons(own: [Str]) {
  claim succeeds == every at, line in own {
    if is_grade_line(line) {
      every above in 0..at { not is_stray_colon(own, above) }
    }
  }

  var is_in_note = false, is_below_colon = false
  for at, line in own {
    invariant is_in_note == is_in_answer(own, at - 1)
    invariant is_below_colon == any above in 0..at { is_stray_colon(own, above) }

    if split_number(line) is some((digits, _)) {
      if is_below_colon { fail BadNumber { number: digits, flaw: :below_colon } }
      is_in_note = true
    } else if quoting.is_gap(line) {
      is_in_note = false
    } else if not is_in_note and line.chars.any(quoting.is_colon) {
      is_below_colon = true
    }
  }
}

// An unquoted line with a colon, which is neither a grade line nor part of a note.
spec fn is_stray_colon(lines: [Str], at: Int) -> Bool {
  0 <= at < lines.size
    and (lines[at].contains(":") or lines[at].contains("："))
    and not lines[at].starts_with(">")
    and not is_in_answer(lines, at)
}

// A grade line, or one below it with no blank or quoted line in between.
spec fn is_in_answer(lines: [Str], at: Int) -> Bool {
  0 <= at < lines.size
    and not lines[at].is_empty()
    and not lines[at].starts_with(">")
    and (is_grade_line(lines[at]) or (at > 0 and is_in_answer(lines, at - 1)))
}

// The number and the grade are those of the line at `at`. The note is from that line and from those
// directly below it that aren't blank, quoted or grade lines.
spec fn is_read_at(given: Numbered, lines: [Str], at: Int) -> Bool {
  0 <= at < lines.size and is_read_from(given, lines[at], lines[at + 1..])
}

spec fn is_read_from(given: Numbered, line: Str, below: [Str]) -> Bool {
  split_number(line) is some((digits, rest))
    and to_number(digits) == given.number
    and any size in 0..=below.size {
      answers.is_read_from(given.answer, rest, below[..size]) and every under in below[..size] {
        not under.is_empty() and not under.starts_with(">") and not is_grade_line(under)
      }
    }
}

fn read_one(line: Str, below: [Str]) -> Numbered {
  require is_grade_line(line)
  claim if succeeds { is_read_from(result, line, below) }

  (digits, rest) = split_number(line) else panic("it's a grade line")
  number = to_number(digits) else fail BadNumber { number: digits, flaw: :not_on_sheet }
  later = below[..below.find_where(is_grade_line) else below.size]
  note_lines = later[..later.find_where(quoting.is_gap) else later.size]
  answer = answers.from_lines(rest, later, note_lines) catch e {
    fail BadNumber {
      number: digits,
      flaw: if e is :no_grade { :no_grade } else { :several_grades },
    }
  }

  if note_lines.any(begins_with_number) { fail BadNumber { number: digits, flaw: :runs_on } }
  Numbered { number, answer }
}

// A grade line can look like an attribution, as "2:" does above a quotation. To end the new text
// there would apply just part of the reply, and to read on might take a grade from a quotation. But
// a real attribution may begin like a grade line too, with "5. jan. 2027" or "8:00".
fn check_ending(ending: [Str]) {
  for line in ending {
    (digits, _) = split_number(line) else continue
    after_number = line[digits.size..]
    if is_minutes(after_number) { continue }
    _ = read_one(line, []) catch e {
      if after_number.starts_with(".") and quoting.has_date(line) { continue }
      fail e
    }

    fail BadNumber { number: digits, flaw: :like_attribution }
  }
}

// A note can also run on to a line that looks like an attribution, as "(2) no idea:" does above a
// quotation.
fn check_last_note(own: [Str], ending: [Str]) {
  last = own.last_where(line => quoting.is_gap(line) or is_grade_line(line)) else return
  (digits, _) = split_number(last) else return
  if ending.any(line => begins_with_bracketed_number(line) and not quoting.has_date(line)) {
    fail BadNumber { number: digits, flaw: :runs_on }
  }
}

fn is_minutes(text: Str) -> Bool {
  text.chars.get(1) is some(tens)
    and text.chars.get(2) is some(ones)
    and unicode.is_digit(tens)
    and unicode.is_digit(ones)
}

fn is_grade_line(line: Str) -> Bool { split_number(line) is not none }

// Returns the digits of a grade line's number, and the text that should begin with its grade. Lines
// have been trimmed, so a full stop at the end may have had a space after it.
fn split_number(line: Str) -> (Str, Str)? {
  claim if result is not none { not line.starts_with(">") }

  (digits, after_number) = unicode.split_prefix_where(line, unicode.is_digit)
  if digits.is_empty() { return none }
  mark = try after_number.chars.first()
  rest = after_number[mark.utf8_size()..]
  is_full_stop = mark == '.' and (rest.chars.first() else ' ').is_space()
  if quoting.is_colon(mark) or is_full_stop { (digits, quoting.trimmed(rest)) } else { none }
}

// Returns none if it's too large. The digits may be in any script, as a grade's may.
fn to_number(digits: Str) -> Int? {
  var number = 0
  for digit in digits.chars {
    number = try (try number.checked_mul(10)).checked_add(try unicode.digit_value(digit))
  }

  number
}

fn begins_with_number(line: Str) -> Bool {
  quoting.begins_with_digit(line) or begins_with_bracketed_number(line)
}

// As the sheet's own lines do, with "(2)".
fn begins_with_bracketed_number(line: Str) -> Bool {
  inside = line.strip_prefix("(") else line.strip_prefix("（") else return false
  (digits, rest) = unicode.split_prefix_where(inside, unicode.is_digit)
  not digits.is_empty() and rest.chars.first() is some(')' | '）')
}
