// Reads the grade and the note from the text of a reply.

import unicode
import ./quoting
import ./sm2 { Grade }

// `note` is on one line, and is empty if there is none.
pub data Answer { grade: Grade, note: Text }

pub table Unclear | message: Str {
  no_own_text     | "it has no new text above the quoted message"
  no_grade        | "its new text doesn't begin with a grade from 0 to 5"
  several_grades  | "it seems to give more than one grade"
}

// What may come between a grade and its note.
const separators = ".,:;!-–—。，、：；！"

// The grade has to begin the reply, since a digit further on may only be part of a sentence.
pub fn read(text: Str) -> Answer {
  spec all_lines = quoting.trimmed_lines(text)
  claim if succeeds {
    any at, line in all_lines {
      quoting.is_first_new_text(all_lines, at)
        and split_grade(line) is some((written, _))
        and written == result.grade
    }
  }

  // The note is made from the rest of the grade's paragraph, and from nothing else.
  claim if succeeds {
    any start in 0..all_lines.size {
      any end in 0..=all_lines.size {
        quoting.is_first_paragraph(all_lines, start, end)
          and split_grade(all_lines[start]) is some((_, after_grade))
          and result.note == to_note(after_grade, all_lines[start + 1..end])
      }
    }
  }

  // A digit from 0 to 5 on the first line, with no other new text, is always understood.
  claim if quoting.is_lone_digit(all_lines) and all_lines[0][0] <= '5' {
    succeeds and result.grade == all_lines[0][0] - '0'
  }

  own = quoting.own_text(text)
  first = own.lines.first() else fail Unclear.no_own_text
  if why_unclear(first, own.lines[1..]) is some(reason) { fail reason }
  from_lines(first, own.lines[1..own.paragraph_size])
}

// Returns none if `first` begins with a grade, and nothing there or in a later line is another.
pub fn why_unclear(first: Str, later: [Str]) -> Unclear? {
  (_, rest) = split_grade(first) else return :no_grade
  if later.any(is_grade) or gives_another_grade(rest) { :several_grades } else { none }
}

// `note_lines` are just the lines directly below the grade, since any later ones may be a
// signature, which can't always be told from a note.
pub fn from_lines(first: Str, note_lines: [Str]) -> Answer {
  (grade, rest) = split_grade(first) else panic("why_unclear has found its grade")
  Answer { grade, note: to_note(rest, note_lines) }
}

// The grade begins `first`, and the note is made from the rest of it and `note_lines`.
pub spec fn is_read_from(answer: Answer, first: Str, note_lines: [Str]) -> Bool {
  split_grade(first) is some((written, after_grade))
    and answer.grade == written
    and answer.note == to_note(after_grade, note_lines)
}

fn to_note(after_grade: Str, later_lines: [Str]) -> Text {
  lines = [without_separator(after_grade)] + later_lines
  unicode.words(lines.join(" ")).join(" ")
}

// Returns the grade that begins a line, and what follows it. The digit may be in any script, as it
// is when the keyboard is set to the language that's being learned.
fn split_grade(line: Str) -> (Grade, Str)? {
  claim if result is some((_, after_grade)) { line.ends_with(after_grade) }
  claim if result is some((written, _)) and line.get(0) is some(byte) and byte.is_digit() {
    written == byte - '0'
  }

  claim if line.bytes is [byte] and byte is '0'..='5' { result is some((_, "")) }

  start = without_label(line)
  digit = try start.chars.first()
  grade = try Grade.of(try unicode.digit_value(digit))
  rest = start[digit.utf8_size()..]
  if rest.chars.first() is some(next) and not is_separator(next) { return none }
  (grade, rest)
}

fn without_label(line: Str) -> Str {
  label = "grade"
  if not line.first_bytes(label.size).equals_no_case_ascii(label) { return line }
  unicode.split_prefix_where(line[label.size..], c => c == ':' or c.is_space()).1
}

// Whether the text after a grade puts it in doubt, as in "4.5", "3-4" or "3 or 4". Punctuation
// followed by a word begins a note, which may then have any digits, as in "4, after 2 tries".
fn gives_another_grade(rest: Str) -> Bool {
  claim if rest.is_empty() { not result }

  (gap, note) = unicode.split_prefix_where(rest, is_separator)
  if note.chars.first() is some(first) and unicode.is_digit(first) { return true }
  unicode.trim(gap).is_empty()
    and unicode.split_where(note, c => not unicode.is_digit(c)).any(is_grade)
}

fn is_grade(text: Str) -> Bool {
  split_grade(text) is some((_, rest)) and without_separator(rest).is_empty()
}

fn without_separator(text: Str) -> Str { unicode.split_prefix_where(text, is_separator).1 }

fn is_separator(c: Char) -> Bool { c.is_space() or separators.chars.has(c) }
