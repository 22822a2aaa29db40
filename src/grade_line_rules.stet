// What a reply to a sheet should be read as, written for the claims alone. It has its own words for
// gaps, colons and notes, so keep it apart from the code that it judges.
part of grade_lines

// An unquoted line with a colon, which is neither a grade line nor part of a note.
spec fn is_stray_colon(lines: [Str], at: Int) -> Bool {
  0 <= at < lines.size
    and (lines[at].contains(":") or lines[at].contains("："))
    and not lines[at].starts_with(">")
    and not is_in_answer(lines, at)
}

// A grade line, or one below it with no blank or quoted line in between.
spec fn is_in_answer(lines: [Str], at: Int) -> Bool {
  0 <= at < lines.size
    and not lines[at].is_empty()
    and not lines[at].starts_with(">")
    and (is_grade_line(lines[at]) or (at > 0 and is_in_answer(lines, at - 1)))
}

// The number and the grade are those of the line at `at`. The note is from that line and from those
// directly below it that aren't blank, quoted or grade lines.
spec fn is_read_at(given: Numbered, lines: [Str], at: Int) -> Bool {
  0 <= at < lines.size and is_read_from(given, lines[at], lines[at + 1..])
}

spec fn is_read_from(given: Numbered, line: Str, below: [Str]) -> Bool {
  split_number(line) is some((digits, rest))
    and to_number(digits) == given.number
    and any size in 0..=below.size {
      answers.is_read_from(given.answer, rest, below[..size]) and every under in below[..size] {
        not under.is_empty() and not under.starts_with(">") and not is_grade_line(under)
      }
    }
}

// The section is that of the grade line at `at`.
spec fn is_section_at(section: Section, lines: [Str], at: Int) -> Bool {
  0 <= at < lines.size
    and split_number(lines[at]) == (section.digits, section.graded)
    and section.note.is_prefix_of(lines[at + 1..])
    and (every line in section.note { may_be_in_note(line) })
    and section.is_below_colon == any above in 0..at { is_stray_colon(lines, above) }
}

spec fn may_be_in_note(line: Str) -> Bool {
  not line.is_empty() and not line.starts_with(">") and not is_grade_line(line)
}

spec fn is_read_of(given: Numbered, section: Section) -> Bool {
  to_number(section.digits) == given.number
    and answers.is_read_from(given.answer, section.graded, section.note)
}

proof fn read_section(given: Numbered, section: Section, lines: [Str], at: Int) {
  claim if is_read_of(given, section) and is_section_at(section, lines, at) {
    is_read_at(given, lines, at)
  }
}
