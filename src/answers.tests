test "a grade alone" {
  grade: Grade = each(0..6)
  text = each("{grade}", "\n {grade}.\r\n", "Grade: {grade}", "grade {grade}!")
  expect read(text) == Answer { grade, note: "" }
}

test "a grade from another language's keyboard" {
  expect read("４、むずかしい") == Answer { grade: 4, note: "むずかしい" }
  expect read("٣") == Answer { grade: 3, note: "" }
}

test "a grade with a note" {
  separator = each(" ", " - ", ", ", ": ", " — ", "\n")
  expect read("3{separator}mixed up with\npero") == Answer { grade: 3, note: "mixed up with pero" }
}

test "a note after a blank line is dropped" {
  expect read("3\n\nmixed up with\npero") == Answer { grade: 3, note: "" }
}

test "nothing below a blank or quoted line reaches the note" (below: Text) {
  (typed, note) = each(("4", ""), ("4, mine", "mine"), ("> 1\n\n4\nall\nmine", "all mine"))
  gap = each("", "\r", "  ", "\t\u{a0}", "\u{200b}", ">", " > 5")
  answer = read("{typed}\n{gap}\n{below}") catch Unclear.several_grades { return }
  expect answer == Answer { grade: 4, note }
}

test "a note may have digits" {
  expect read("4, after 2 tries") == Answer { grade: 4, note: "after 2 tries" }
  expect read("4\n2 tries") == Answer { grade: 4, note: "2 tries" }
  expect read("4 see lesson 12") == Answer { grade: 4, note: "see lesson 12" }
}

test "what isn't plainly a grade isn't taken for one" {
  text = each("6", "-1", "10", "45", "3rd time", "4/5", "4?", "four", "Grade", "took 2 tries\n4")
  expect read(text) fails Unclear.no_grade
}

test "a doubtful grade isn't guessed" {
  text = each("4.5", "4,5", "3-4", "3 4", "3 or 4", "2 tries, so 3", "3:15 pm", "3\n4")
  expect read(text) fails Unclear.several_grades
}

test "an old grade is never read" {
  expect read("> 5\n\n2\n\n> 4") == Answer { grade: 2, note: "" }
  expect read("2\n\nOn Monday, Ann wrote:\n5") == Answer { grade: 2, note: "" }
  expect read("no idea\n> 5") fails Unclear.no_grade
  expect read(each("", "> 5", "On Monday, Ann wrote:\n5")) fails Unclear.no_own_text
  expect read("> On\u{a0}Thursday, Ann wrote:\n5") fails Unclear.no_own_text
}

test "the number that begins an attribution isn't a grade" {
  attribution = each(
    "5 Jan, Ann wrote:",
    "2 hours ago, Ann wrote:",
    "5. jan. 27 kl. 08.00 skrev Ann:",
    "٥ يناير ٢٠٢٧ ٨:٠٠ ص، كتب Ann:",
    "5 Jan 2027 08:00, Ann <ann@example.org>",
  )

  expect read("{attribution}\n> 1") fails Unclear.no_own_text
}

test "a quotation that begins on the attribution's own line isn't new text" {
  added = "  On Thu, Jan 7 at 8:00, Flashcards wrote:   Question: perro\n\nAnswer: dog"
  expect read("4\n\n{added}") == Answer { grade: 4, note: "" }
  expect read("> On Thursday, Ann wrote: last time\n2") fails Unclear.no_own_text
}

test "an attribution with no date isn't a note" {
  expect read("4\n\nFlashcards wrote:\n> Question: perro") == Answer { grade: 4, note: "" }
}

// Writes the digits in the script whose zero is given.
fn in_script(text: Str, zero: Char) -> Text {
  var written = ""
  for c in text.chars {
    moved = c.to_digit(10).map(digit => Char.of(u32(Int(zero) + Int(digit))) else c)
    written.push_char(moved else c)
  }

  written
}

fn expect_only_typed_text_is_read(added: Str) {
  expect read(added) fails Unclear.no_own_text
  expect read("4\n{added}") == Answer { grade: 4, note: "" }
  expect read("2, mine\n\n{added}") == Answer { grade: 2, note: "mine" }
}

test "whatever introduces a marked quotation gives no grade or note" (words: Text) {
  start = each("", "2 hours ago, ", "5 Jan, ", "٥ ", "Grade 3 ")
  line = "{start}{unicode.words(words).join(" ")}{each(" wrote:", " a écrit :", "写道：")}"
  expect_only_typed_text_is_read("{line}{each("\n", "\n\n")}> 1")
}

test "a dated attribution gives no grade or note, even above an unmarked quotation" {
  date = each("5 Jan 2027", "5. jan. 27 kl. 08.00", "5-Jan-27 8:00", "2027/1/5")
  when = in_script(date, each('0', '٠', '۰', '०', '０'))
  who = each("skrev Ann:", "Ann <ann@example.org>", "Ann<ann@example.org> пишет:  Question: perro")
  expect_only_typed_text_is_read("{when}, {who}\n{each("> 1", "1")}")
}

test "any note after a grade leaves that grade or none" (grade: Grade, note: Text) {
  answer = read("{grade} {note}") catch _ { return }
  expect answer.grade == grade
}

table Line  | text: Str {
  blank     | " "
  grade     | "4"
  with_note | "2, mine"
  words     | "also mine"
  quoted    | "> 5 theirs"
  indented  | "\u{a0} >5"
  on_wrote  | "On Thursday, Ann wrote:"
  quoted_on | "> On\u{a0}Thursday, Ann wrote:"
}

// The answer, worked out from what each line is, without reading any text.
fn expected_answer(lines: [Line]) -> Answer? {
  end = lines.find_where(line => line is :on_wrote | :quoted_on) else lines.size
  own = lines[..end].filter(line => line is :grade | :with_note | :words)
  first = try own.first()
  if first is :words or own[1..].has(:grade) { return none }

  below = lines[(try lines.find(first)) + 1..]
  note_end = below.find_where(line => line is not :with_note | :words) else below.size
  later = below[..note_end].map(line => line.text)
  if first is :grade { return Answer { grade: 4, note: later.join(" ") } }
  Answer { grade: 2, note: (["mine"] + later).join(" ") }
}

test "every mix of four lines gives the grade and the note that the learner typed" {
  lines = [each(Line.all), each(Line.all), each(Line.all), each(Line.all)]
  answer: Answer? = read(lines.map(line => line.text).join("\n")) catch _ { none }
  expect answer == expected_answer(lines)
}
