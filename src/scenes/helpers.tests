// The tests in this folder run the real main on a simulated machine, and share these helpers.
import extra/mime
import server/scenarios { CommandResult, read_file, run_command, write_file }
import ../main
import ../samples { january }

pub const settings = `{"deck_id":"test","to":"ann@example.org","from":"cards@example.com"}`
pub const cards = "front,back\nperro,dog\nniño,child\n"

// Replies that are already in mailboxes depend on these ids, so they mustn't change.
pub const perro = "f18d007182e1"
pub const nino = "7699ba9a0e56"
pub const gato = "fb59ca8f3f83"
pub const nueve = "b7ce47e5afbe"
pub const mesa = "7efcc3c153c5"
pub const casa = "3f861463bf52"
pub const agua = "116058effb1c"
pub const sol = "5e073d1f6c50"
pub const luna = "695351e16a53"

pub const joined_reason =
  "another message is joined to it, so save each by itself or in a real mbox file"

pub fn with_deck(scene: fn()) { with_deck_in("UTC", scene) }

pub fn with_deck_in(time_zone: Str, scene: fn()) {
  files: [(Str, [u8])] = [("es/settings.json", settings), ("es/cards.csv", cards)]
  scenarios.run(main.main, autostart: false, settings: ["TZ={time_zone}"], files: files, scene)
}

pub fn with_sheets(limits: Str, scene: fn()) {
  with_deck(() => {
    write_file("es/cards.csv", "{cards}gato,cat\n")
    expect run_command("sheets es {limits}").exit_code == 0
    scene()
  })
}

// The sheet has perro (1), gato (2) and casa (3).
pub fn with_sheet_of_three(scene: fn()) {
  with_sheets("--cards 3 --new 3", () => {
    write_words("perro gato casa")
    expect run_command("run es --today 2027-01-07").exit_code == 0
    scene()
  })
}

pub fn write_words(fronts: Str) {
  write_file(
    "es/cards.csv",
    "front,back\n" + fronts.words().map(front => "{front},a word\n").join(""),
  )
}

pub fn flashcard_path(day: Str, card_id: Str) -> Text { "es/outbox/vocab-{day}-{card_id}.eml" }

pub fn sheet_path(day: Int) -> Text { flashcard_path("2027-01-{day.zero_pad(2)}", "sheet-test") }

// The numbered fronts of a day's sheet.
pub fn questions(day: Int) -> List<Text> {
  (message, _) = mime.parse(read_file(sheet_path(day)) else return [], mime.Limits {})
  message.text_lossy()
    .lines()
    .filter(line => line.starts_with("(") and not line.contains("="))
    .map(line => "{line}")
}

// A reply in an mbox file, to the email for `topic` on `day` in January. By default it's sent at
// noon that day. `form` is its Content- fields, a blank line and its body.
pub fn mime_reply(id: Str, topic: Str, form: Str, day: Int = 7, sent: Int? = none) -> Text {
  """
    From ann@example.org
    Message-ID: <{id}@example.org>
    In-Reply-To: <vocab-{january(day)}-{topic}@example.com>
    Date: {sent else day} Jan 2027 12:00 +0000
    Subject: Re: a card
    {form}


    """
}

// A reply with an old grade quoted below it.
pub fn reply(id: Str, topic: Str, day: Int, text: Str, sent: Int? = none) -> Text {
  mime_reply(id, topic, "\n{text}\n\nOn Monday, Ann wrote:\n> 5", day, sent)
}

pub fn sheet_reply(id: Str, day: Int, text: Str) -> Text { reply(id, "sheet-test", day, text) }

// A reply as it's saved by itself, with no "From " line above it.
pub fn single(message: Str) -> Text { message.trim_prefix("From ann@example.org\n") }

pub fn expect_run(arguments: Str, lines: [Str], exit_code: Int = 0) {
  result = run_command("run es {arguments}")
  expect result.exit_code == exit_code and result.stdout.lines() == lines
  expect result.stderr.contains("skipped") == (exit_code == 1)
}

// Expects the one reply in the file to give just this grade and note.
pub fn expect_applied(file: Str, front: Str, grade: Int, note: Str = "") {
  write_file("in", file)
  expect_run("in --today 2027-01-07", [
    "{front}: grade {grade}, next due 2027-01-08",
    "Replies: 1 new, 0 seen before, 0 not understood.",
    "Wrote no sheet for 2027-01-07.",
  ])

  rows = run_command("list es").stdout
  row = rows.lines().first_where(line => line.starts_with(front)) else panic("it's in the deck")
  expect row.words().list()[5..].join(" ") == note
}

// Expects the one reply in the file to be reported, and to change no card. `flashcards` is how many
// the run still writes, and is none if sheets are on.
pub fn expect_reported(
  file: Str,
  reason: Str,
  name: Str = "in",
  subject: Str = "Re: a card",
  flashcards: Int? = none,
) {
  saved = read_file("es/schedule.json")
  listed = run_command("list es")
  write_file(name, file)
  written = flashcards?.with_noun("flashcard", "flashcards") else "no sheet"
  expect run_command("run es {name} --today 2027-01-07") == CommandResult {
    exit_code: 1,
    stdout: "Replies: 0 new, 0 seen before, 1 not understood.\nWrote {written} for 2027-01-07.\n",
    stderr: "{name}:1: skipped \"{subject}\": {reason}\n",
  }

  expect run_command("list es") == listed

  // The schedule also says which flashcards were written.
  if flashcards is none | some(0) { expect read_file("es/schedule.json") == saved }
}
