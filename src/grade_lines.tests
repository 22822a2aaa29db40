// Each answer as "number=grade note".
fn given(text: Str) -> List<Text> {
  read(text).map(one => "{one.number}={one.answer.grade} {one.answer.note}".trim() + "")
}

fn problem(text: Str) -> Text {
  _ = read(text) catch e { return "{e}" }
  "none"
}

test "the ways to write a grade line" {
  line = each("3: 2", "3:2", "3. 2", " 03.\t2.", "3:\u{a0}Grade: 2", "３：２", "٣: \u{200f}٢")
  expect given(line) == ["3=2"]
  expect given("3: 2, not pero") == ["3=2 not pero"]
}

test "grades are in the order typed, each with its own note" {
  text = "2: 4\n1. 2, not gateau\nthe French cake\n\n> (3) casa\n30:5\n\nAnn Lee\n12 High St"
  expect given(text) == ["2=4", "1=2 not gateau the French cake", "30=5"]
}

test "the new text has to begin with a grade line" {
  first = each("4", "Here you go", "3.2", "3 : 2", "3) 2", "(3) 2", "-3: 2")
  expect read("{first}\n1: 5") fails NoGradeLine {}
  expect read(each("", "> 4: 5", "On Monday, Ann wrote:\n4: 5")) fails answers.Unclear.no_own_text
}

test "a missing or unclear grade is reported by its number" {
  missing = each(":", ". ", ":\n3", ":\n\n3", ": > 3\nGrade 3", ": 6", ": easy", ": 4/5", ":45")
  expect problem("4: 5\n\n17{missing}") == "number 17 has no grade from 0 to 5 on its line"

  unclear = each("3 or 4", "3-4", "4.5", "3\n4", "3\n\n4", "3, 18: 4")
  expect problem("17: {unclear}\n4: 5") == "number 17 seems to have more than one grade"
  expect problem("{"9".repeat(30)}: 4") == "number {"9".repeat(30)} isn't on that sheet"
}

test "a note can't run on to a line that begins with a digit" {
  text = "4: 5{each("", ", easy", "\neasy")}\n{each("1 3", "1.3", "2 tries", "１ ３")}"
  expect read(text) fails BadNumber { number: "4", flaw: :runs_on }
}

test "a number in round brackets counts as a digit there, and other brackets don't" {
  line = each("(2) 3", "(12)", "(2)3", "（２）３", "(1) @:", "(2) no idea:\n> (2) gato")
  expect read("4: 5\n{each("", "easy\n")}{line}") fails BadNumber { number: "4", flaw: :runs_on }
  expect given("4: 5\n\n{line}") == ["4=5"]

  note = each("(2 tries)", "(easy)", "() 3", "like (2)")
  expect given("4: 5\n{note}") == ["4=5 {note}"]
}

test "nothing is read from an attribution or below it" {
  attribution = each(
    "On Thu, Jan 7, 2027 at\n8:00 AM Ann <ann@example.org> wrote:",
    "5. jan. 2027 kl. 08:00 skrev Ann <ann@example.org>:",
    "2. 1. 2027 v 8:00, Ann <\nann@example.org>:",
    "2027. 1. 7. 오전 8:00, Ann <ann@example.org> 작성:",
    "8:05, 7 января 2027 г., Ann <ann@example.org>:",
    "-----Original Message-----",
    "From: Ann\nSent: Thursday",
    "--",
  )

  expect given("1: 4{each("\n", "\n\n")}{attribution}\n2: 5\n> 3: 5") == ["1=4"]
}

test "a reply isn't cut short at a grade line that looks like an attribution" {
  rest = each(
    "2:\n> (1) perro",
    "2: 3, as in:\n\n\n\n\n> (1) perro",
    "2: 3, in 1984\n3:",
    "2. 3, at 10:30\n3: 5\nEl jueves, Ann <ann@example.org> escribió:",
    "seen in 1984\n2: 3, like this:",
    "De: of\n2: 3",
    "From: Ann\nMarie\nLee\n<ann@example.org>\n2: 3",
    "2: 3 On 7 Jan 2027, Ann <ann@example.org> wrote:\n3: 5",
  )

  expect read("1: 4\n{rest}") fails BadNumber { number: "2", .. }
  expect given("1: 4, in 1984\n2: 3, at 10:30\n\nOn Monday, Ann wrote:").size == 2
}

test "of several flaws, those at the end of the new text are given first, and a colon last" {
  no_grade = "has no grade from 0 to 5 on its line"
  runs_on = "has a note that runs on to a line that begins with a digit"
  expect problem("Hello\n1: 4\n(2) in doubt, ask ann@example.org\n3:") == "number 3 {no_grade}"
  expect problem("{each("", "Hello\n", "1: 9\n")}2: {each(4, 9)}\n(3) no idea:\n> (3) casa")
    == "number 2 {runs_on}"
  expect read("Hello\n1: 9") fails NoGradeLine {}
  expect problem("1: 9\n2 3") == "number 1 {no_grade}"
  expect problem("1: 4\n2 3\n3: 9") == "number 1 {runs_on}"
  expect problem("1: 4\n\nKimden: Ann\n2: 4\n3: 9") == "number 3 {no_grade}"
}

test "a note that only resembles a wrapped header is kept" {
  end = each("", "\n> Question: perro", "\nOn Monday, Ann wrote:", "\n\nTel: 555 0100")
  note = "From: my textbook\nchapter two"
  expect given("1: 4\n{note}\n2: 3\n{note}{end}")
    == ["1=4 From: my textbook chapter two", "2=3 From: my textbook chapter two"]
  expect given("1: 4\nde: of\na: to\n2: 3") == ["1=4 de: of a: to", "2=3"]
}

table Numbering | before: Str | after: Str {
  colon         | ""          | ":"
  wide_colon    | ""          | "："
  full_stop     | ""          | "."
  brackets      | "("         | ")"
  wide_brackets | "（"        | "）"
}

table Word | text: Str {
  grade    | "3"
  no_grade | "7"
  or_word  | "or"
  comma    | ","
  words    | "no idea"
  address  | "<ann@example.org>"
}

// None of these lines has a year or a time, so each is meant for its card.
test "each card that the learner numbers is graded, or the reply is reported" (words: List<Word>) {
  numbering = each(Numbering.all)
  (digits, number) = each(("2", 2), ("12", 12), ("２", 2))
  line = "{numbering.before}{digits}{numbering.after} {words.map(word => word.text).join(" ")}"
  above = each("", ", easy", "\neasy", "\nask ann@example.org", "\nseen in 1984")
  below = each("", ":", ":\n> (2) gato = cat", "：\n\n> (2) gato = cat")
  numbered = read("1: 4{above}\n{line}{below}\n3: 5") catch _ { return }
  expect numbered.map(one => one.number) == [1, number, 3]
}

table Line | text: Str {
  blank    | " "
  first    | "1: 4"
  second   | "2. 3, mine"
  no_grade | "3:"
  words    | "also mine"
  no_colon | "4 2"
  field    | "Kimden: Ann"
  quoted   | "> 5: 5"
  on_wrote | "On Thursday, Ann wrote:"
}

// The answers, worked out from what each line is, without reading any text.
fn expected_answers(lines: [Line]) -> List<Text>? {
  var expected = List<Text>(), is_in_note = false, is_below_field = false
  for line in lines {
    match line {
      :on_wrote => break
      :no_grade => return none
      :blank | :quoted => is_in_note = false
      :first | :second => {
        if is_below_field { return none }
        expected.push(if line is :first { "1=4" } else { "2=3 mine" })
        is_in_note = true
      }
      :words | :no_colon | :field => {
        if expected.is_empty() or (is_in_note and line is :no_colon) { return none }
        if is_in_note { expected[expected.size - 1].add(" {line.text}") }
        if line is :field and not is_in_note { is_below_field = true }
      }
    }
  }

  if expected.is_empty() { none } else { expected }
}

test "every mix of four lines gives all that the learner typed, or nothing" {
  lines = [each(Line.all), each(Line.all), each(Line.all), each(Line.all)]
  found: List<Text>? = given(lines.map(line => line.text).join("\n")) catch _ { none }
  expect found == expected_answers(lines)
}

test "no text causes a panic" (text: Text) { _ = problem("{each("", "1", "1: 4")}{text}") }
