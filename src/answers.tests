test "a grade alone" {
  grade: Grade = each(0..6)
  text = each("{grade}", "\n {grade}.\r\n", "Grade: {grade}", "grade {grade}!")
  expect read(text) == Answer { grade, note: "" }
}

test "a grade from another language's keyboard" {
  expect read("４、むずかしい") == Answer { grade: 4, note: "むずかしい" }
  expect read("٣") == Answer { grade: 3, note: "" }
}

test "a grade with a note" {
  separator = each(" ", " - ", ", ", ": ", " — ", "\n", "\n\n")
  expect read("3{separator}mixed up with\npero") == Answer { grade: 3, note: "mixed up with pero" }
}

test "a note may have digits" {
  expect read("4, after 2 tries") == Answer { grade: 4, note: "after 2 tries" }
  expect read("4\n2 tries") == Answer { grade: 4, note: "2 tries" }
  expect read("4 see lesson 12") == Answer { grade: 4, note: "see lesson 12" }
}

test "what isn't plainly a grade isn't taken for one" {
  text = each("6", "-1", "10", "45", "3rd time", "4/5", "4?", "four", "Grade", "took 2 tries\n4")
  expect read(text) fails Unclear.no_grade
}

test "a doubtful grade isn't guessed" {
  text = each("4.5", "4,5", "3-4", "3 4", "3 or 4", "2 tries, so 3", "3:15 pm", "3\n4")
  expect read(text) fails Unclear.several_grades
}

test "an old grade is never read" {
  expect read("> 5\n\n2\n\n> 4") == Answer { grade: 2, note: "" }
  expect read("2\n\nOn Monday, Ann wrote:\n5") == Answer { grade: 2, note: "" }
  expect read("no idea\n> 5") fails Unclear.no_grade
  expect read(each("", "> 5", "On Monday, Ann wrote:\n5")) fails Unclear.no_own_text
  expect read("> On\u{a0}Thursday, Ann wrote:\n5") fails Unclear.no_own_text
}

test "any note after a grade leaves that grade or none" (grade: Grade, note: Text) {
  answer = read("{grade} {note}") catch _ { return }
  expect answer.grade == grade
}
