// These tests run the real main on a simulated machine.
import json
import extra/mime
import server/scenarios {
  CommandResult, check_all_or_nothing, check_concurrent, read_file, remove_file, run_command,
  write_file,
}
import ./samples { SavedCard, html, january, multipart, plain, schedule_json }

const settings = `{"deck_id":"test","to":"ann@example.org","from":"cards@example.com"}`
const cards = "front,back\nperro,dog\nniño,child\n"

fn with_deck(scene: fn()) { with_deck_in("UTC", scene) }

fn with_deck_in(time_zone: Str, scene: fn()) {
  files: [(Str, [u8])] = [("es/settings.json", settings), ("es/cards.csv", cards)]
  scenarios.run(main, autostart: false, settings: ["TZ={time_zone}"], files: files, scene)
}

fn flashcard_path(day: Str, card_id: Str) -> Text { "es/outbox/vocab-{day}-{card_id}.eml" }

// Replies that are already in mailboxes depend on these ids, so they mustn't change.
const perro = "f18d007182e1"
const nino = "7699ba9a0e56"
const gato = "fb59ca8f3f83"
const nueve = "b7ce47e5afbe"
const mesa = "7efcc3c153c5"
const casa = "3f861463bf52"
const agua = "116058effb1c"

// A reply in an mbox file, to the email for `topic` on `day` in January. By default it's sent at
// noon that day. `form` is its Content- fields, a blank line and its body.
fn mime_reply(id: Str, topic: Str, form: Str, day: Int = 7, sent: Int? = none) -> Text {
  """
    From ann@example.org
    Message-ID: <{id}@example.org>
    In-Reply-To: <vocab-{january(day)}-{topic}@example.com>
    Date: {sent else day} Jan 2027 12:00 +0000
    Subject: Re: a card
    {form}


    """
}

// A reply with an old grade quoted below it.
fn reply(id: Str, topic: Str, day: Int, text: Str, sent: Int? = none) -> Text {
  mime_reply(id, topic, "\n{text}\n\nOn Monday, Ann wrote:\n> 5", day, sent)
}

test "init starts an empty deck, once" with scenarios {
  with_deck(() => {
    expect run_command("init fr --to ann@example.org")
      == CommandResult { stdout: "Started a deck. Put your words in its cards.csv.\n" }
    expect read_file("fr/cards.csv") == "front,back\n"
    expect run_command("run fr --today 2027-01-07")
      == CommandResult { stdout: "Wrote 0 flashcards for 2027-01-07.\n" }

    expect run_command("init es --to bob@example.org")
      == CommandResult { exit_code: 2, stderr: "vocab: \"es\" already has a deck\n" }
    expect read_file("es/settings.json") == settings
    expect run_command("init de --to bob").stderr.contains("must be an email address")
  })
}

test "init keeps the cards that are there" with scenarios {
  with_deck(() => {
    remove_file("es/settings.json")
    expect run_command("init es --to ann@example.org").exit_code == 0
    expect read_file("es/cards.csv") == cards
  })
}

// Starts a deck with one card, and returns the flashcard that it writes.
fn first_flashcard(folder: Str, options: Str) -> Text {
  expect run_command("init {folder} {options}").exit_code == 0
  write_file("{folder}/cards.csv", "front,back\nperro,dog\n")
  expect run_command("run {folder} --today 2027-01-07").exit_code == 0

  saved = json.decode<Saved>(read_file("{folder}/settings.json") else "")
  card_id = decks.parse(saved.deck_id, "front,back\nperro,dog\n").cards_by_id.keys()[0]
  read_file("{folder}/outbox/vocab-2027-01-07-{card_id}.eml") else panic("it was written")
}

data Saved { deck_id: Text }
Saved is json.Json

test "flashcards go to the learner, from the address for replies" with scenarios {
  with_deck(() => {
    own = first_flashcard("fr", "--to ann@example.org").lines()
    expect own.has("To: ann@example.org") and own.has("From: Flashcards <ann@example.org>")

    other = first_flashcard("de", "--to ann@example.org --from cards@example.com").lines()
    expect other.has("To: ann@example.org") and other.has("From: Flashcards <cards@example.com>")
  })
}

test "a reply to one deck doesn't grade the same word in another" with scenarios {
  with_deck(() => {
    flashcard = first_flashcard("fr", "--to ann@example.org")
    _ = first_flashcard("de", "--to ann@example.org")
    subject = flashcard.lines().first_where(line => line.starts_with("Subject:")) else ""
    write_file("in", "Message-ID: <a@x>\n{subject}\n\n5\n")
    expect run_command("run de in --today 2027-01-07").stderr.contains("isn't in this deck")
    expect run_command("run fr in --today 2027-01-07").stdout.lines()[0]
      == "perro: grade 5, next due 2027-01-08"
  })
}

test "a flashcard is passed over even if the mail service replaced its Message-ID" with scenarios {
  with_deck(() => {
    flashcard = first_flashcard("fr", "--to ann@example.org")
    write_file("in", flashcard.replace("Message-ID: <vocab-", "Message-ID: <replaced-"))
    expect run_command("run fr in --today 2027-01-07") == CommandResult {
      stdout: "Replies: 0 new, 0 seen before, 0 not understood.\n"
        + "Wrote 0 flashcards for 2027-01-07.\n",
    }
  })
}

// The simulated clock starts on 1 March, just after 09:00 UTC.
test "today is the day where the learner is" with scenarios {
  (time_zone, today) = each(("UTC", "2027-03-01"), ("HST10", "2027-02-28"))
  with_deck_in(time_zone, () => {
    expect run_command("run es").stdout == "Wrote 2 flashcards for {today}.\n"
  })
}

test "a due card is written once a day" with scenarios {
  with_deck(() => {
    expect run_command("run es --today 2027-01-07")
      == CommandResult { stdout: "Wrote 2 flashcards for 2027-01-07.\n" }
    expect read_file(flashcard_path("2027-01-07", perro))?.contains("Answer: dog") == true
    expect read_file(flashcard_path("2027-01-07", nino))?.contains("Answer: child") == true

    // Sending a flashcard removes it, and it mustn't be sent twice.
    remove_file(flashcard_path("2027-01-07", perro))
    expect run_command("run es --today 2027-01-07").stdout == "Wrote 0 flashcards for 2027-01-07.\n"
    expect read_file(flashcard_path("2027-01-07", perro)) is none
    expect run_command("run es --today 2027-01-08").stdout == "Wrote 2 flashcards for 2027-01-08.\n"
  })
}

test "a damaged file stops the run, and is left as it is" with scenarios {
  with_deck(() => {
    path = each("es/settings.json", "es/cards.csv", "es/schedule.json", "es/sheets.json")
    write_file(path, "\{}")
    result = run_command("run es")
    expect result.exit_code == 2 and result.stdout == "" and result.stderr.contains(path)
    expect read_file(path) == "\{}"
  })
}

test "a schedule that can't be read isn't taken for an empty one" with scenarios {
  with_deck(() => {
    write_file("es/schedule.json/inside", "")
    result = run_command(each("run es --today 2027-01-07", "list es"))
    expect result.exit_code == 2 and result.stdout == "" and result.stderr.contains("schedule.json")
    expect read_file(flashcard_path("2027-01-07", perro)) is none
  })
}

test "a folder with no deck is refused" with scenarios {
  with_deck(() => {
    remove_file("es/settings.json")
    expect run_command(each("run es", "list es", "sheets es --off")) == CommandResult {
      exit_code: 2,
      stderr: "vocab: \"es\" has no deck, so start one with `vocab init`\n",
    }
  })
}

test "a number that's out of range in the schedule stops the run" with scenarios {
  with_deck(() => {
    damaged = schedule_json([
      each(
        SavedCard { front: "perro", repetitions: each(Int.max_value(), 1_000_001, -1) },
        SavedCard { front: "perro", interval_days: each(Int.max_value(), 7_000_000_000_001, 0) },
        SavedCard { front: "perro", ease: each("92233720368547758.07", "1000000.01", "1.29") },
      ),
    ])

    write_file("es/schedule.json", damaged)
    write_file("in", reply("a", perro, 7, "5"))
    result = run_command(each("run es in --today 2027-01-07", "run es", "list es"))
    expect result.exit_code == 2 and result.stdout == ""
    expect result.stderr.contains("es/schedule.json")
    expect read_file("es/schedule.json") == damaged
  })
}

test "the largest numbers that are read can be reviewed, saved and read again" with scenarios {
  with_deck(() => {
    largest = SavedCard {
      front: "perro",
      repetitions: 1_000_000,
      interval_days: 2_900_000,
      ease: "1000000",
    }

    write_file("es/schedule.json", schedule_json([largest]))
    write_file("in", reply("a", perro, 7, "5").replace("vocab-2027-01-07", "vocab-9999-12-31"))
    expect run_command("run es in --today 9999-12-31").stdout.lines()[0]
      == "perro: grade 5, next due after 9999"
    expect run_command("list es").stdout.lines()[1]
      == "perro  after 9999  2900000000000      1000001  1000000.10"
  })
}

test "list shows new cards" with scenarios {
  with_deck(() => {
    expect run_command("list es").stdout.lines()
      == ["card   due  interval  repetitions  ease  note", "perro  new", "niño   new"]
  })
}

test "replies reschedule their cards, and a note comes back with its card" with scenarios {
  with_deck(() => {
    _ = run_command("run es --today 2027-01-07")
    write_file("thu", reply("a", perro, 7, "5") + reply("b", nino, 7, "4"))
    write_file("fri", reply("c", perro, 8, "4") + reply("d", nino, 8, "1, not nino"))
    expect run_command("run es fri thu --today 2027-01-09").stdout.lines() == [
      "perro: grade 5, next due 2027-01-08",
      "niño: grade 4, next due 2027-01-08",
      "perro: grade 4, next due 2027-01-14",
      "niño: grade 1, next due 2027-01-09",
      "Replies: 4 new, 0 seen before, 0 not understood.",
      "Wrote 1 flashcard for 2027-01-09.",
    ]

    expect read_file(flashcard_path("2027-01-09", nino))?.contains("Your note: not nino") == true
    expect run_command("list es").stdout.lines() == [
      "card   due         interval  repetitions  ease  note",
      "perro  2027-01-14         6            2  2.60",
      "niño   2027-01-09         1            0  1.96  not nino",
    ]
  })
}

test "a signature doesn't replace a note, or join one" with scenarios {
  with_deck(() => {
    write_file(
      "es/cards.csv",
      "front,back\nperro,dog\ngato,cat\nnueve,nine\nmesa,table\ncasa,house\n",
    )
    write_file("wed", reply("a", perro, 6, "4, not pero"))
    expect run_command("run es wed --today 2027-01-06").exit_code == 0

    outlook = "________________________________\nFrom: Flashcards\nSent: Thursday\n\n2"
    write_file(
      "thu",
      reply("b", perro, 7, "4\n\nGet Outlook for iOS\n{outlook}")
        + reply("c", gato, 7, "3, like gateau\nthe French cake\n\nEnviado desde mi iPhone")
        + reply("d", nueve, 7, "5\nnot nuevo\n  \nAnn Lee\n12 High St")
        + reply("e", mesa, 7, "4, flat hill\n> Question: mesa\nAnn Lee")
        + reply("f", casa, 7, "3\n\n4"),
    )

    result = run_command("run es thu --today 2027-01-07")
    expect result.exit_code == 1 and result.stderr.contains("more than one grade")
    expect result.stdout.lines() == [
      "perro: grade 4, next due 2027-01-13",
      "gato: grade 3, next due 2027-01-08",
      "nueve: grade 5, next due 2027-01-08",
      "mesa: grade 4, next due 2027-01-08",
      "Replies: 4 new, 0 seen before, 1 not understood.",
      "Wrote 1 flashcard for 2027-01-07.",
    ]

    expect run_command("list es").stdout.lines() == [
      "card   due         interval  repetitions  ease  note",
      "perro  2027-01-13         6            2  2.50  not pero",
      "gato   2027-01-08         1            1  2.36  like gateau the French cake",
      "nueve  2027-01-08         1            1  2.60  not nuevo",
      "mesa   2027-01-08         1            1  2.50  flat hill",
      "casa   new",
    ]
  })
}

test "a late reply counts from its own day, and its card is next written as printed"
    with scenarios {
  with_deck(() => {
    late = reply("b", perro, 8, "4").replace("Date: 8 Jan", "Date: 10 Jan")
    write_file("in", reply("a", perro, 7, "4") + late)
    expect run_command("run es in --today 2027-01-12").stdout.lines()[1]
      == "perro: grade 4, next due 2027-01-16"

    for day in 13..=17 {
      _ = run_command("run es --today 2027-01-{day}")
      expect (read_file(flashcard_path("2027-01-{day}", perro)) is not none) == (day >= 16)
    }
  })
}

test "one lapse lowers the ease once, and the next lowers it again" with scenarios {
  with_deck(() => {
    write_file("es/cards.csv", "front,back\nperro,dog\ngato,cat\n")
    write_file("es/schedule.json", schedule_json([
      SavedCard { front: "perro" },
      SavedCard { front: "gato" },
    ]))

    write_file(
      "in",
      reply("a", perro, 7, "0", sent: 9)
        + reply("b", perro, 8, "0", sent: 9)
        + reply("c", perro, 9, "0, not pero")
        + reply("d", gato, 7, "4", sent: 9)
        + reply("e", gato, 8, "2", sent: 9)
        + reply("f", gato, 9, "1"),
    )

    expect run_command("run es in --today 2027-01-09") == CommandResult {
      stdout: "perro: grade 0, next due 2027-01-10\n".repeat(3)
        + "gato: grade 4, next due 2027-01-24\n"
        + "gato: grade 2, next due 2027-01-10\n"
        + "gato: grade 1, next due 2027-01-10\n"
        + "Replies: 6 new, 0 seen before, 0 not understood.\n"
        + "Wrote 0 flashcards for 2027-01-09.\n",
    }

    expect run_command("list es").stdout.lines()[1..] == [
      "perro  2027-01-10         1            0  1.70  not pero",
      "gato   2027-01-10         1            0  2.18",
    ]

    write_file("later", reply("g", perro, 10, "2") + reply("h", gato, 9, "0", sent: 11))
    expect run_command("run es in later --today 2027-01-11") == CommandResult {
      stdout: "perro: grade 2, next due 2027-01-11\n"
        + "gato: grade 0, next due 2027-01-12\n"
        + "Replies: 2 new, 6 seen before, 0 not understood.\n"
        + "Wrote 1 flashcard for 2027-01-11.\n",
    }

    expect run_command("list es").stdout.lines()[1..] == [
      "perro  2027-01-11         1            0  1.38  not pero",
      "gato   2027-01-12         1            0  2.18",
    ]
  })
}

test "a slow clock doesn't put a reply before the one to an earlier flashcard" with scenarios {
  with_deck(() => {
    misdated = reply("b", perro, 8, "5").replace("Date: 8 Jan 2027", "Date: 1 Jan 1970")
    write_file("in", reply("a", perro, 7, "1") + misdated)
    expect run_command("run es in --today 2027-01-08").stdout.lines()[..2]
      == ["perro: grade 1, next due 2027-01-08", "perro: grade 5, next due 2027-01-09"]
  })
}

test "running twice on the same file gives the same schedule" with scenarios {
  with_deck(() => {
    write_file(
      "in",
      reply("a", perro, 7, "5") + reply("b", perro, 7, "4") + reply("c", nino, 7, "0"),
    )
    expect run_command("run es in in --today 2027-01-07").stdout.lines() == [
      "perro: grade 5, next due 2027-01-08",
      "perro: grade 4, not counted, since that review was already graded",
      "niño: grade 0, next due 2027-01-08",
      "Replies: 3 new, 3 seen before, 0 not understood.",
      "Wrote 0 flashcards for 2027-01-07.",
    ]

    saved = read_file("es/schedule.json")
    expect run_command("run es in --today 2027-01-07").stdout.lines()
      == ["Replies: 0 new, 3 seen before, 0 not understood.", "Wrote 0 flashcards for 2027-01-07."]
    expect read_file("es/schedule.json") == saved
  })
}

test "a reply that isn't understood is reported, and changes nothing" with scenarios {
  with_deck(() => {
    _ = run_command("run es --today 2027-01-07")
    expect_reported(
      reply("a", perro, 7, "").replace("a card", "=?utf-8?Q?=1B[1m=0A?="),
      "it has no new text above the quoted message",
      subject: "Re: \u{fffd}[1m\u{fffd}",
      flashcards: 0,
    )
  })
}

test "an out-of-office reply is reported" with scenarios {
  with_deck(() => {
    write_file("es/cards.csv", "front,back\nperro,dog\n")
    subject = "Re: [vocab-2027-01-07-{perro}]"
    fields = "From: Ann <ann@example.org>\nAuto-Submitted: auto-replied\nSubject: {subject}"
    message = reply("a", perro, 7, "2 weeks away").replace("Subject: Re: a card", fields)
    expect_reported(message, "it was sent by a program", subject: subject, flashcards: 1)
  })
}

test "neither a card nor a note can send control characters to the terminal" with scenarios {
  with_deck(() => {
    deck = "front,back\n\u{9b}1m,bold\n"
    write_file("es/cards.csv", deck)
    card_id = decks.parse("test", deck).cards_by_id.keys()[0]
    write_file("in", reply("a", card_id, 7, "4, \u{1b}[1m"))
    expect run_command("run es in --today 2027-01-07").stdout.starts_with("\u{fffd}1m: grade 4")

    row = run_command("list es").stdout.lines()[1]
    expect row.starts_with("\u{fffd}1m ") and row.ends_with("2.50  \u{fffd}[1m")
  })
}

// A reply as it's saved by itself, with no "From " line above it.
fn single(message: Str) -> Text { message.trim_prefix("From ann@example.org\n") }

test "an earlier message that's copied into an .eml file isn't a reply of its own" with scenarios {
  with_deck(() => {
    (references, reason) = each(
      ("References: <old@x>\n", "it has no new text above the quoted message"),
      ("", joined_reason),
    )

    own = reply("a", perro, 7, "").replace("Subject:", "{references}Subject:")
    earlier = "From ann Thu Jan 7\nSubject: [vocab-2027-01-07-{perro}]\nMessage-ID: <old@x>\n\n5\n"
    expect_reported(each(own[..], single(own)[..]) + earlier, reason, "in.eml", flashcards: 2)
  })
}

test "replies that were joined into one message are reported" with scenarios {
  with_deck(() => {
    file = single(reply("a", perro, 7, "4")) + single(reply("b", nino, 7, "1"))
    expect_reported(file, joined_reason, "all.mbox", flashcards: 2)
  })
}

test "a quoted From line in an .eml file isn't a note" with scenarios {
  with_deck(() => {
    write_file("in.eml", single(reply("a", perro, 7, "4\n>From my notes: 5")))
    expect run_command("run es in.eml --today 2027-01-07").exit_code == 0
    expect run_command("list es").stdout.lines()[1]
      == "perro  2027-01-08         1            1  2.50"
  })
}

test "a missing mailbox stops the run before anything changes" with scenarios {
  with_deck(() => {
    write_file("in", reply("a", perro, 7, "5"))
    expect run_command("run es in typo --today 2027-01-07")
      == CommandResult { exit_code: 2, stderr: "vocab: \"typo\": no such file or folder\n" }
    expect read_file("es/schedule.json") is none
  })
}

// A crash may leave part of a batch in the outbox, which is compared after the second run.
test "whatever fails, a second run finishes the day's work" with scenarios {
  set_time_limit(120s)
  with_deck(() => {
    write_file("in", reply("a", perro, 6, "2"))
    check_all_or_nothing("run es {each("", "in")} --today 2027-01-07", reads: ["list es"])
  })
}

test "two commands at once act as if one ran after the other" with scenarios {
  with_deck(() => {
    write_file("one", reply("a", perro, 7, "5"))
    write_file("two", reply("b", nino, 7, "2") + reply("a", perro, 7, "5"))
    other = each("run es two --today 2027-01-07", "list es")
    check_concurrent("run es one --today 2027-01-07", other, reads: ["list es"])
  })
}

test "of two inits at once, one starts the deck and the other is refused" with scenarios {
  with_deck(() => {
    check_concurrent("init fr --to a@example.org", "init fr --to b@example.org", reads: ["list fr"])
  })
}

// Each init draws another deck id, so its settings can't be compared.
test "whatever fails, a second init starts the deck" with scenarios {
  with_deck(() => {
    check_all_or_nothing("init fr --to ann@example.org", reads: ["list fr"], ignored_files: [
      "fr/settings.json",
    ])
  })
}

test "sheets are turned on and off, and the other settings are kept" with scenarios {
  with_deck(() => {
    (most, new) = each((30, 10), (1, 0), (1, 1), (500, 500))
    expect run_command("sheets es --cards {most} --new {new}")
      == CommandResult { stdout: "Sheets are on: {most} in all, {new} new.\n" }
    expect read_file("es/settings.json")?.contains("\"cards\": {most},") == true

    expect run_command("sheets es --off") == CommandResult { stdout: "Sheets are off.\n" }
    expect read_file("es/settings.json") == json.pretty(settings) + "\n"
  })
}

test "any other use of sheets changes nothing" with scenarios {
  with_deck(() => {
    options = each(
      "",
      each("--cards 3", "--new 0", "--cards 3 --off", "--new 0 --off", "--cards 3 --new 1 --off"),
      "--cards {each("0", "501", "-1", "2.5", "many", "99999999999999999999")} --new 0",
      "--cards 3 --new {each("4", "-1", "1 --new 2", "1 extra")}",
      "--off --off",
    )

    result = run_command("sheets es {options}")
    expect result.exit_code == 2 and result.stdout == "" and result.stderr != ""
    expect read_file("es/settings.json") == settings
  })
}

test "whatever fails, the limits are saved whole or not at all" with scenarios {
  with_deck(() => check_all_or_nothing("sheets es --cards 3 --new 1"))
}

fn sheet_path(day: Int) -> Text { flashcard_path("2027-01-{day.zero_pad(2)}", "sheet-test") }

// The numbered fronts of a day's sheet.
fn questions(day: Int) -> List<Text> {
  (message, _) = mime.parse(read_file(sheet_path(day)) else return [], mime.Limits {})
  message.text_lossy()
    .lines()
    .filter(line => line.starts_with("(") and not line.contains("="))
    .map(line => "{line}")
}

fn with_sheets(limits: Str, scene: fn()) {
  with_deck(() => {
    write_file("es/cards.csv", "{cards}gato,cat\n")
    expect run_command("sheets es {limits}").exit_code == 0
    scene()
  })
}

test "a day gets one sheet, whatever changes later" with scenarios {
  with_sheets("--cards 2 --new 2", () => {
    expect run_command("run es --today 2027-01-07")
      == CommandResult { stdout: "Wrote a sheet for 2027-01-07: 0 to review, 2 new, 1 waiting.\n" }
    expect questions(7) == ["(1) perro", "(2) niño"]
    expect read_file(flashcard_path("2027-01-07", perro)) is none

    remove_file(sheet_path(7))
    write_file("es/cards.csv", "front,back\nmesa,table\n")
    _ = run_command(each("sheets es --cards 9 --new 9", "run es --today 2027-01-08"))
    expect run_command("run es --today 2027-01-07")
      == CommandResult { stdout: "Wrote no sheet for 2027-01-07.\n" }
    expect read_file(sheet_path(7)) is none
  })
}

test "an empty sheet isn't written, and doesn't use up the day" with scenarios {
  with_sheets("--cards 2 --new 0", () => {
    expect run_command("run es --today 2027-01-07").stdout == "Wrote no sheet for 2027-01-07.\n"
    expect read_file(sheet_path(7)) is none

    write_file("in", reply("a", gato, 6, "4"))
    expect run_command("run es in --today 2027-01-07").stdout.lines()[2]
      == "Wrote a sheet for 2027-01-07: 1 to review, 0 new, 2 waiting."
    expect questions(7) == ["(1) gato"]
  })
}

test "a card is written once a day, on a sheet or alone" with scenarios {
  with_sheets("--cards 1 --new 1", () => {
    _ = run_command("run es --today 2027-01-07")
    _ = run_command("sheets es --off")
    expect run_command("run es --today 2027-01-07").stdout == "Wrote 2 flashcards for 2027-01-07.\n"
    expect read_file(flashcard_path("2027-01-07", perro)) is none

    expect run_command("run es --today 2027-01-08").stdout == "Wrote 3 flashcards for 2027-01-08.\n"
    write_file("es/cards.csv", "{cards}mesa,table\n")
    _ = run_command("sheets es --cards 9 --new 9")
    expect run_command("run es --today 2027-01-08").stdout
      == "Wrote a sheet for 2027-01-08: 0 to review, 1 new, 0 waiting.\n"
    expect questions(8) == ["(1) mesa"]
  })
}

test "a sheet that was numbered is finished as it was, whatever has changed" with scenarios {
  with_sheets("--cards 2 --new 2", () => {
    write_file("es/outbox", "")
    expect run_command("run es --today 2027-01-07").exit_code == 2
    remove_file("es/outbox")

    write_file("es/cards.csv", "front,back\ngato,cat\nperro,dog\n")
    (options, rest) =
      each(("--cards 1 --new 0", ""), ("--off", "Wrote 1 flashcard for 2027-01-07.\n"))
    _ = run_command("sheets es {options}")
    expect run_command("run es --today 2027-01-07").stdout
      == "Wrote a sheet for 2027-01-07: 0 to review, 2 new, 1 waiting.\n{rest}"
    expect questions(7) == ["(1) perro", "(2) niño"]
  })
}

test "a deck id that can't name a sheet stops the run before anything changes" with scenarios {
  with_deck(() => {
    write_file("es/settings.json", settings.replace("test", "my deck"))
    _ = run_command("sheets es --cards 2 --new 2")
    result = run_command("run es")
    expect result.exit_code == 2 and result.stderr.contains("deck_id")
    expect read_file("es/sheets.json") is none and read_file("es/schedule.json") is none
  })
}

test "whatever fails, a second run finishes the day's sheet" with scenarios {
  set_time_limit(120s)
  with_sheets("--cards 2 --new 2", () => {
    write_file("in", reply("a", gato, 6, "2"))
    check_all_or_nothing("run es in --today 2027-01-07", reads: ["list es"])
  })
}

test "a run with sheets on takes turns with another, and with a change of limits" with scenarios {
  with_sheets("--cards 2 --new 2", () => {
    other = each("run es --today 2027-01-07", "sheets es --cards 1 --new 1", "sheets es --off")
    check_concurrent("run es --today 2027-01-07", other, reads: ["run es --today 2027-01-08"])
  })
}

fn sheet_reply(id: Str, day: Int, text: Str) -> Text { reply(id, "sheet-test", day, text) }

test "a reply to a sheet is reported whole, with the number that's wrong" with scenarios {
  with_sheets("--cards 2 --new 2", () => {
    _ = run_command("run es --today 2027-01-07")
    _ = run_command("run es --today 2027-01-09")
    foreign = "it answers a sheet that this deck didn't write"
    (message, reason) = each(
      (sheet_reply("a", 7, "1: 5\n2: 4\n01: 5"), "number 1 is repeated"),
      (sheet_reply("a", 7, "1: 5\n3: 4"), "number 3 isn't on that sheet"),
      (sheet_reply("a", 7, "1: 5\n0: 4"), "number 0 isn't on that sheet"),
      (sheet_reply("a", 7, "1: 5\n2:"), "number 2 has no grade from 0 to 5 on its line"),
      (
        sheet_reply("a", 7, "5"),
        "its new text doesn't begin with a number and its grade, as in 3: 2",
      ),
      (sheet_reply("a", 6, "1: 5"), foreign),
      (reply("a", "sheet-other", 7, "1: 5"), foreign),
      (sheet_reply("a", 9, "1: 5"), "it answers a flashcard for a day that hasn't come"),
    )

    expect_reported(message, reason)
  })
}

test "a number keeps its card through any edit, and its reply is applied once" with scenarios {
  with_sheets("--cards 3 --new 3", () => {
    _ = run_command("run es --today 2027-01-07")
    write_file("es/cards.csv", "front,back\ngato,cat\nperro,dog\n")
    _ = run_command("sheets es {each("--off", "--cards 1 --new 0")}")
    write_file("in", sheet_reply("a", 7, "3: 1, like gateau\n2: 4\n1: 5"))
    expect run_command("run es in in --today 2027-01-07").stdout.lines()[..4] == [
      "gato: grade 1, next due 2027-01-08",
      "niño: grade 4, not counted, since it has left the deck",
      "perro: grade 5, next due 2027-01-08",
      "Replies: 1 new, 1 seen before, 0 not understood.",
    ]

    write_file("es/cards.csv", "{cards}gato,cat\n")
    _ = run_command("run es in --today 2027-01-07")
    expect run_command("list es").stdout.lines()[1..] == [
      "perro  2027-01-08         1            1  2.60",
      "niño   new",
      "gato   2027-01-08         1            0  1.96  like gateau",
    ]
  })
}

test "whatever fails, a reply to a sheet is applied in full or not at all" with scenarios {
  set_time_limit(120s)
  with_sheets("--cards 3 --new 3", () => {
    _ = run_command("run es --today 2027-01-07")
    write_file("in", sheet_reply("a", 7, "1: 5\n2: 0\n3: 4"))
    check_all_or_nothing("run es in --today 2027-01-08", reads: ["list es"])
  })
}

// The owner's example, in which a deck is on its way when sheets are turned on.
fn with_example(scene: fn()) {
  schedule = schedule_json([
    SavedCard { front: "perro" },
    SavedCard { front: "gato", repetitions: 1, interval_days: 1, reviewed: 4, note: "like gateau" },
    SavedCard { front: "casa", repetitions: 1, interval_days: 1, ease: "2.36", reviewed: 6 },
    SavedCard { front: "libro", reviewed: 3 },
  ])

  with_deck(() => {
    write_words("perro gato mesa casa libro agua sol luna")
    write_file("es/schedule.json", schedule)
    expect run_command("sheets es --cards 4 --new 2")
      == CommandResult { stdout: "Sheets are on: 4 in all, 2 new.\n" }
    scene()
  })
}

fn write_words(fronts: Str) {
  write_file(
    "es/cards.csv",
    "front,back\n" + fronts.words().map(front => "{front},a word\n").join(""),
  )
}

fn expect_run(arguments: Str, lines: [Str], exit_code: Int = 0) {
  result = run_command("run es {arguments}")
  expect result.exit_code == exit_code and result.stdout.lines() == lines
  expect result.stderr.contains("skipped") == (exit_code == 1)
}

test "three days of sheets" with scenarios {
  with_example(() => {
    expect_run("--today 2027-01-07", [
      "Wrote a sheet for 2027-01-07: 3 to review, 1 new, 3 waiting.",
    ])
    expect questions(7) == ["(1) gato", "(2) perro", "(3) casa", "(4) mesa"]

    write_words("luna sol agua libro mesa gato perro")
    quotation = "On Thu, Jan 7, 2027 at 8:00 AM Flashcards <a@example.org> wrote:\n4: 5\n> 4: 0"
    typed = "2: 4\n1. 2, not gateau\nthe French cake\n\n3:5\n\nAnn Lee\n12 High St"
    write_file("first", sheet_reply("s1", 7, "{typed}\n\n{quotation}"))
    expect_run("first first --today 2027-01-07", [
      "perro: grade 4, next due 2027-01-22",
      "gato: grade 2, next due 2027-01-08",
      "casa: grade 5, not counted, since it has left the deck",
      "Replies: 1 new, 1 seen before, 0 not understood.",
      "Wrote no sheet for 2027-01-07.",
    ])

    unclear = ["4: 5\n4: 3", "4: 5\n5: 3", "4", "4: 5\n1: 3 or 4", "4: 5\n1 3", "4: 5\n1:\n3"]
    var bad = "From a\n{read_file(sheet_path(7)) else panic("it was written")}\n"
    for at, text in unclear { bad.add(sheet_reply("b{at}", 7, text)) }
    bad.add(sheet_reply("b7", 7, "> 4: 5\n\n{quotation}"))
    bad.add(reply("b8", "sheet-test", 6, "1: 5", sent: 7) + reply("b9", "sheet-other", 7, "4: 5"))
    write_file("bad", bad)
    expect_run(
      "first bad --today 2027-01-08",
      lines: [
        "Replies: 0 new, 1 seen before, 9 not understood.",
        "Wrote a sheet for 2027-01-08: 1 to review, 2 new, 2 waiting.",
      ],
      exit_code: 1,
    )

    write_file(
      "more",
      sheet_reply("s3", 8, "2: 5\n3: 1, the sun\n\nGet Outlook for iOS").replace("12:00", "12:02")
        + reply("s2", "sheet-test", 7, "4: 3\n2: 5\n1: 0", sent: 8)
        + reply("f1", agua, 6, "4", sent: 8).replace("12:00", "12:03"),
    )
    expect_run("more --today 2027-01-09", [
      "mesa: grade 3, next due 2027-01-09",
      "perro: grade 5, not counted, since that review was already graded",
      "gato: grade 0, next due 2027-01-09",
      "luna: grade 5, next due 2027-01-09",
      "sol: grade 1, next due 2027-01-09",
      "agua: grade 4, next due 2027-01-09",
      "Replies: 3 new, 0 seen before, 0 not understood.",
      "Wrote a sheet for 2027-01-09: 4 to review, 0 new, 2 waiting.",
    ])

    expect run_command("sheets es --off") == CommandResult { stdout: "Sheets are off.\n" }
    fields = "In-Reply-To: <replaced@example.org>\nSubject: Re: [vocab-2027-01-09-sheet-test]"
    write_file("last", "Message-ID: <s4@x>\n{fields}\nDate: 9 Jan 2027 12:01 +0000\n\n4: 5\n")
    expect_run("last --today 2027-01-09", [
      "libro: grade 5, next due 2027-01-24",
      "Replies: 1 new, 0 seen before, 0 not understood.",
      "Wrote 2 flashcards for 2027-01-09.",
    ])

    expect run_command("list es").stdout.lines() == [
      "card   due         interval  repetitions  ease  note",
      "luna   2027-01-09         1            1  2.60",
      "sol    2027-01-09         1            0  1.96  the sun",
      "agua   2027-01-09         1            1  2.50",
      "libro  2027-01-24        15            3  2.60",
      "mesa   2027-01-09         1            1  2.36",
      "gato   2027-01-09         1            0  2.18  not gateau the French cake",
      "perro  2027-01-22        15            3  2.50",
    ]
  })
}

test "a sheet that was sent before a crash keeps its numbers" with scenarios {
  with_sheets("--cards 2 --new 2", () => {
    simulate(() => { _ = run_command("run es --today 2027-01-07") })
    sent = questions(7)
    remove_file(sheet_path(7))

    write_words("gato niño perro")
    _ = run_command("sheets es --cards 1 --new 1")
    expect run_command("run es --today 2027-01-07").exit_code == 0
    again = questions(7)
    expect sent.is_empty() or again.is_empty() or again == sent

    sheet = if sent.is_empty() { again } else { sent }
    expect sheet == ["(1) perro", "(2) niño"] or sheet == ["(1) gato"]
    write_file("in", sheet_reply("a", 7, "1: 5"))
    expect run_command("run es in --today 2027-01-08").stdout.lines()[0]
      == "{sheet[0].trim_prefix("(1) ")}: grade 5, next due 2027-01-08"
  })
}

const html_attribution = "<div>On Thu, Jan 7, 2027 at 8:00 AM Flashcards &lt;"
  + `<a href="mailto:a@example.org">a@example.org</a>&gt; wrote:<br></div>`

test "HTML replies to flashcards are applied, once" with scenarios {
  with_deck(() => {
    write_words("perro gato casa mesa")
    page = "<html><head><title>5</title><style>p \{ margin: 0 }</style></head>\n"
      + "<body><div><b>4</b>, ni&ntilde;o &amp;\n   ni&#241;<i>a</i></div><div><br></div>"
      + "<div>Ann Lee</div><br>{html_attribution}<blockquote>Question: perro</blockquote>"
      + "</body></html>"
    linked = `3<br>not <a href="https://example.org/5">caza</a><br>&nbsp;<br>Ann Lee`
    base64 = "Content-Transfer-Encoding: base64\n\n"
    with_picture = multipart("related", [
      "Content-Type: text/html; charset=iso-8859-1\n{base64}"
        + "PGRpdj41LCBm4WNpbDxpbWcgc3JjPSJjaWQ6bG9nbyIgYWx0PSIxIj48L2Rpdj4=",
      "Content-Type: image/gif\nContent-ID: <logo>\n{base64}R0lGODlh",
    ])

    write_file(
      "in",
      mime_reply("a", perro, html(page))
        + mime_reply("b", gato, html("<!-- 5 --><script>5</script><p>2</p><p>Ann Lee</p>"))
        + mime_reply("c", casa, html(linked))
        + mime_reply("d", mesa, with_picture),
    )
    expect_run("in --today 2027-01-07", [
      "perro: grade 4, next due 2027-01-08",
      "gato: grade 2, next due 2027-01-08",
      "casa: grade 3, next due 2027-01-08",
      "mesa: grade 5, next due 2027-01-08",
      "Replies: 4 new, 0 seen before, 0 not understood.",
      "Wrote 0 flashcards for 2027-01-07.",
    ])

    expect run_command("list es").stdout.lines()[1..] == [
      "perro  2027-01-08         1            1  2.50  niño & niña",
      "gato   2027-01-08         1            0  2.18",
      "casa   2027-01-08         1            1  2.36  not caza",
      "mesa   2027-01-08         1            1  2.60  fácil",
    ]

    expect_run("in --today 2027-01-07", [
      "Replies: 0 new, 4 seen before, 0 not understood.",
      "Wrote 0 flashcards for 2027-01-07.",
    ])
  })
}

test "HTML replies to a sheet are applied" with scenarios {
  with_sheets("--cards 9 --new 9", () => {
    write_words("perro gato casa mesa")
    expect_run("--today 2027-01-07", [
      "Wrote a sheet for 2027-01-07: 0 to review, 4 new, 0 waiting.",
    ])

    page = "<div>1: 4</div>\n<div>\n  <div>2:&nbsp;1, not <b>pato</b></div>\n</div>\n"
      + "<div>or gota</div><div><br></div>{html_attribution}"
      + "<blockquote>(1) perro<br>(2) gato</blockquote>"
    write_file(
      "in",
      mime_reply("a", "sheet-test", html(page))
        + mime_reply("b", "sheet-test", html("<pre>4: 5\n3: 3, slow</pre>")),
    )
    expect_run("in --today 2027-01-07", [
      "perro: grade 4, next due 2027-01-08",
      "gato: grade 1, next due 2027-01-08",
      "mesa: grade 5, next due 2027-01-08",
      "casa: grade 3, next due 2027-01-08",
      "Replies: 2 new, 0 seen before, 0 not understood.",
      "Wrote no sheet for 2027-01-07.",
    ])

    expect run_command("list es").stdout.lines()[1..] == [
      "perro  2027-01-08         1            1  2.50",
      "gato   2027-01-08         1            0  1.96  not pato or gota",
      "casa   2027-01-08         1            1  2.36  slow",
      "mesa   2027-01-08         1            1  2.60",
    ]
  })
}

test "plain text outranks HTML, and unclear or attached HTML is reported" with scenarios {
  with_deck(() => {
    write_words("perro gato casa mesa")
    attached = "Content-Disposition: attachment; filename=page.html\n" + html("<p>5</p>")
    write_file(
      "in",
      mime_reply("a", perro, multipart("alternative", [plain("2"), html("<p>5</p>")]))
        + mime_reply("b", gato, multipart("alternative", [plain("five"), html("<p>5</p>")]))
        + mime_reply("c", casa, multipart("mixed", [attached]))
        + mime_reply("d", mesa, html("<div>4<span>.5</span></div>"))
        + mime_reply("e", mesa, html("<div>4</div><div>2</div>"))
        + mime_reply("f", mesa, html("<style>\n4\n</style><div><br></div>")),
    )

    result = run_command("run es in --today 2027-01-07")
    expect result.exit_code == 1
      and result.stdout.lines() == [
        "perro: grade 2, next due 2027-01-08",
        "Replies: 1 new, 0 seen before, 5 not understood.",
        "Wrote 3 flashcards for 2027-01-07.",
      ]

    expect result.stderr.lines().map(line => line.cut_text("\": ").1 else line) == [
      "its new text doesn't begin with a grade from 0 to 5",
      "it has no plain text, so set your mail program to send that too",
      "it seems to give more than one grade",
      "it seems to give more than one grade",
      "it has no new text above the quoted message",
    ]
  })
}

// The sheet has perro (1), gato (2) and casa (3).
fn with_sheet_of_three(scene: fn()) {
  with_sheets("--cards 3 --new 3", () => {
    write_words("perro gato casa")
    expect run_command("run es --today 2027-01-07").exit_code == 0
    scene()
  })
}

// Expects the one reply in the file to give just this grade and note.
fn expect_applied(file: Str, front: Str, grade: Int, note: Str = "") {
  write_file("in", file)
  expect_run("in --today 2027-01-07", [
    "{front}: grade {grade}, next due 2027-01-08",
    "Replies: 1 new, 0 seen before, 0 not understood.",
    "Wrote no sheet for 2027-01-07.",
  ])

  rows = run_command("list es").stdout
  row = rows.lines().first_where(line => line.starts_with(front)) else panic("it's in the deck")
  expect row.words().list()[5..].join(" ") == note
}

// Expects the one reply in the file to be reported, and to change no card. `flashcards` is how many
// the run still writes, and is none if sheets are on.
fn expect_reported(
  file: Str,
  reason: Str,
  name: Str = "in",
  subject: Str = "Re: a card",
  flashcards: Int? = none,
) {
  saved = read_file("es/schedule.json")
  listed = run_command("list es")
  write_file(name, file)
  written = flashcards?.with_noun("flashcard", "flashcards") else "no sheet"
  expect run_command("run es {name} --today 2027-01-07") == CommandResult {
    exit_code: 1,
    stdout: "Replies: 0 new, 0 seen before, 1 not understood.\nWrote {written} for 2027-01-07.\n",
    stderr: "{name}:1: skipped \"{subject}\": {reason}\n",
  }

  expect run_command("list es") == listed

  // The schedule also says which flashcards were written.
  if flashcards is none | some(0) { expect read_file("es/schedule.json") == saved }
}

const joined_reason =
  "another message is joined to it, so save each by itself or in a real mbox file"

test "an old grade isn't read below a wrapped or capital From header, or an hr" with scenarios {
  with_sheet_of_three(() => {
    (form, note) = each(
      (plain("2: 5\n\nFrom: Ann Lee\n<ann@example.org>\nSent: Thursday\n\n1: 0"), ""),
      (plain("2: 5, easy\nFROM: Ann\nSENT: Thursday\n\n1: 0"), "easy"),
      (
        html("<div>2: 5</div><hr><div>Lähettäjä: Ann<br>Lähetetty: torstai</div><div>1: 0</div>"),
        "",
      ),
    )

    expect_applied(mime_reply("a", "sheet-test", form), "gato", 5, note)
  })
}

test "a flashcard's grade isn't read below an hr" with scenarios {
  with_sheet_of_three(() => {
    expect_reported(
      mime_reply("a", perro, html("<hr><div>0</div>")),
      "it has no new text above the quoted message",
    )
  })
}

test "a grade below what may be an unknown header is reported" with scenarios {
  with_sheet_of_three(() => {
    form = each(
      plain("2: 5\n\nKimden: Ann\nGönderildi: Perşembe\n\n1: 0"),
      plain("2: 5\n\n寄件者：Ann\n寄件日期：星期四\n\n1: 0"),
      html("<p>2: 5</p><p>From: Ann</p><p>Sent: Thursday</p><p>1: 0</p>"),
      html("<p>2: 5</p><p>On Thursday, Ann</p><p>wrote:</p><p>1: 0</p>"),
    )

    expect_reported(
      mime_reply("a", "sheet-test", form),
      "number 1 is below a line with a colon, which may begin a quoted message",
    )
  })
}

test "a colon is harmless in a note, in a quotation, or below the last grade" with scenarios {
  with_sheet_of_three(() => {
    typed = "1: 4\nexample: el perro\n\nthis one was harder\n> (2) gato: cat\n2: 2\n\nTel: 555 0100"
    write_file("in", mime_reply("a", "sheet-test", plain(typed)))
    expect run_command("run es in --today 2027-01-07").exit_code == 0
    expect run_command("list es").stdout.lines()[1..] == [
      "perro  2027-01-08         1            1  2.50  example: el perro",
      "gato   2027-01-08         1            0  2.18",
      "casa   new",
    ]
  })
}

// A saved web page, which has this text as both plain text and HTML.
fn attached_page(text: Str) -> Text {
  "Content-Disposition: attachment; filename=old.mht\n"
    + multipart("alternative", [plain(text), html(text)], "c")
}

test "the parts of an attached file aren't read" with scenarios {
  with_sheet_of_three(() => {
    (topic, parts) = each(
      ("sheet-test", [plain("1: 4"), attached_page("2: 0")]),
      (perro, [attached_page("0"), html("<div>4</div>")]),
      (perro, [html("<div>4</div>"), attached_page("0")]),
    )

    expect_applied(mime_reply("a", topic, multipart("mixed", [parts[0], parts[1]])), "perro", 4)
  })
}

test "an unclear grade line above a quotation is reported, whatever its mark" with scenarios {
  with_sheet_of_three(() => {
    (unclear, reason) = each(
      ("no idea:", "has no grade from 0 to 5 on its line"),
      ("3 or 4, not sure of this:", "seems to have more than one grade"),
    )

    typed = "1. 4\n2{each(".", ":")} {unclear}\n> (2) gato = cat\n3. 5"
    expect_reported(mime_reply("a", "sheet-test", plain(typed)), "number 2 {reason}")
  })
}

test "an attribution that begins like a grade line is known by its year" with scenarios {
  with_sheet_of_three(() => {
    typed = "3. 4\n\n5. jan. 2027 skrev Ann:\n> 1. 0"
    expect_applied(mime_reply("a", "sheet-test", plain(typed)), "casa", 4)
  })
}

test "a number in round brackets doesn't become part of a note" with scenarios {
  with_sheet_of_three(() => {
    expect_reported(
      mime_reply("a", "sheet-test", plain("1: 4\n(2) 3\n(3) 5")),
      "number 1 has a note that runs on to a line that begins with a digit",
    )
  })
}

test "a sitting that's split between two mailboxes lowers the ease once" with scenarios {
  with_deck(() => {
    write_file(
      "phone",
      reply("f1", perro, 4, "2", sent: 5)
        + reply("f2", nino, 4, "2", sent: 5)
        + reply("f3", nino, 6, "4")
        + reply("f4", perro, 6, "2", sent: 7),
    )
    expect_run("phone --today 2027-01-07", [
      "perro: grade 2, next due 2027-01-06",
      "niño: grade 2, next due 2027-01-06",
      "niño: grade 4, next due 2027-01-07",
      "perro: grade 2, next due 2027-01-08",
      "Replies: 4 new, 0 seen before, 0 not understood.",
      "Wrote 1 flashcard for 2027-01-07.",
    ])

    write_file(
      "laptop",
      reply("g1", perro, 5, "2") + reply("g2", nino, 5, "2") + reply("g3", perro, 7, "2"),
    )
    expect_run("laptop --today 2027-01-07", [
      "perro: grade 2, next due 2027-01-06",
      "niño: grade 2, next due 2027-01-06",
      "perro: grade 2, next due 2027-01-08",
      "Replies: 3 new, 0 seen before, 0 not understood.",
      "Wrote 0 flashcards for 2027-01-07.",
    ])

    expect run_command("list es").stdout.lines()[1..] == [
      "perro  2027-01-08         1            0  1.86",
      "niño   2027-01-06         1            0  2.18",
    ]
  })
}

test "a reply that's joined to another with no line break is reported" with scenarios {
  with_sheet_of_three(() => {
    form = each(html("<div>4</div><blockquote>q</blockquote>"), plain("4\n\n> q"))
    expect_reported(
      single(mime_reply("a", perro, form)).trim_end() + single(mime_reply("b", gato, plain("0"))),
      joined_reason,
    )
  })
}

test "a header that's wholly quoted isn't reported as joined" with scenarios {
  with_sheet_of_three(() => {
    link = `<a href="mailto:other@example.org">&lt;other@example.org&gt;</a>`
    form = each(
      plain("1, the dog\n\n> Message-ID: <other@example.org>\n> Subject: perro\n\nAnn Lee"),
      html("<div>1, the dog</div><blockquote><pre>\nMessage-ID: {link}\n</pre></blockquote>"),
    )

    expect_applied(single(mime_reply("a", perro, form)), "perro", 1, "the dog")
  })
}
