// Writing flashcards, and reading the replies to them.
import server/scenarios { CommandResult, read_file, remove_file, run_command, write_file }
import ../decks
import ./helpers {
  casa, expect_reported, flashcard_path, gato, mesa, nino, nueve, perro, reply, with_deck,
  with_deck_in,
}

// The simulated clock starts on 1 March, just after 09:00 UTC.
test "today is the day where the learner is" with scenarios {
  (time_zone, today) = each(("UTC", "2027-03-01"), ("HST10", "2027-02-28"))
  with_deck_in(time_zone, () => {
    expect run_command("run es").stdout == "Wrote 2 flashcards for {today}.\n"
  })
}

test "a due card is written once a day" with scenarios {
  with_deck(() => {
    expect run_command("run es --today 2027-01-07")
      == CommandResult { stdout: "Wrote 2 flashcards for 2027-01-07.\n" }
    expect read_file(flashcard_path("2027-01-07", perro))?.contains("Answer: dog") == true
    expect read_file(flashcard_path("2027-01-07", nino))?.contains("Answer: child") == true

    // Sending a flashcard removes it, and it mustn't be sent twice.
    remove_file(flashcard_path("2027-01-07", perro))
    expect run_command("run es --today 2027-01-07").stdout == "Wrote 0 flashcards for 2027-01-07.\n"
    expect read_file(flashcard_path("2027-01-07", perro)) is none
    expect run_command("run es --today 2027-01-08").stdout == "Wrote 2 flashcards for 2027-01-08.\n"
  })
}

test "replies reschedule their cards, and a note comes back with its card" with scenarios {
  with_deck(() => {
    _ = run_command("run es --today 2027-01-07")
    write_file("thu", reply("a", perro, 7, "5") + reply("b", nino, 7, "4"))
    write_file("fri", reply("c", perro, 8, "4") + reply("d", nino, 8, "1, not nino"))
    expect run_command("run es fri thu --today 2027-01-09").stdout.lines() == [
      "perro: grade 5, next due 2027-01-08",
      "niño: grade 4, next due 2027-01-08",
      "perro: grade 4, next due 2027-01-14",
      "niño: grade 1, next due 2027-01-09",
      "Replies: 4 new, 0 seen before, 0 not understood.",
      "Wrote 1 flashcard for 2027-01-09.",
    ]

    expect read_file(flashcard_path("2027-01-09", nino))?.contains("Your note: not nino") == true
    expect run_command("list es").stdout.lines() == [
      "card   due         interval  repetitions  ease  note",
      "perro  2027-01-14         6            2  2.60",
      "niño   2027-01-09         1            0  1.96  not nino",
    ]
  })
}

test "a signature doesn't replace a note, or join one" with scenarios {
  with_deck(() => {
    write_file(
      "es/cards.csv",
      "front,back\nperro,dog\ngato,cat\nnueve,nine\nmesa,table\ncasa,house\n",
    )
    write_file("wed", reply("a", perro, 6, "4, not pero"))
    expect run_command("run es wed --today 2027-01-06").exit_code == 0

    outlook = "________________________________\nFrom: Flashcards\nSent: Thursday\n\n2"
    write_file(
      "thu",
      reply("b", perro, 7, "4\n\nGet Outlook for iOS\n{outlook}")
        + reply("c", gato, 7, "3, like gateau\nthe French cake\n\nEnviado desde mi iPhone")
        + reply("d", nueve, 7, "5\nnot nuevo\n  \nAnn Lee\n12 High St")
        + reply("e", mesa, 7, "4, flat hill\n> Question: mesa\nAnn Lee")
        + reply("f", casa, 7, "3\n\n4"),
    )

    result = run_command("run es thu --today 2027-01-07")
    expect result.exit_code == 1 and result.stderr.contains("more than one grade")
    expect result.stdout.lines() == [
      "perro: grade 4, next due 2027-01-13",
      "gato: grade 3, next due 2027-01-08",
      "nueve: grade 5, next due 2027-01-08",
      "mesa: grade 4, next due 2027-01-08",
      "Replies: 4 new, 0 seen before, 1 not understood.",
      "Wrote 1 flashcard for 2027-01-07.",
    ]

    expect run_command("list es").stdout.lines() == [
      "card   due         interval  repetitions  ease  note",
      "perro  2027-01-13         6            2  2.50  not pero",
      "gato   2027-01-08         1            1  2.36  like gateau the French cake",
      "nueve  2027-01-08         1            1  2.60  not nuevo",
      "mesa   2027-01-08         1            1  2.50  flat hill",
      "casa   new",
    ]
  })
}

test "a reply that isn't understood is reported, and changes nothing" with scenarios {
  with_deck(() => {
    _ = run_command("run es --today 2027-01-07")
    expect_reported(
      reply("a", perro, 7, "").replace("a card", "=?utf-8?Q?=1B[1m=0A?="),
      "it has no new text above the quoted message",
      subject: "Re: \u{fffd}[1m\u{fffd}",
      flashcards: 0,
    )
  })
}

test "an out-of-office reply is reported" with scenarios {
  with_deck(() => {
    write_file("es/cards.csv", "front,back\nperro,dog\n")
    subject = "Re: [vocab-2027-01-07-{perro}]"
    fields = "From: Ann <ann@example.org>\nAuto-Submitted: auto-replied\nSubject: {subject}"
    message = reply("a", perro, 7, "2 weeks away").replace("Subject: Re: a card", fields)
    expect_reported(message, "it was sent by a program", subject: subject, flashcards: 1)
  })
}

test "neither a card nor a note can send control characters to the terminal" with scenarios {
  with_deck(() => {
    deck = "front,back\n\u{9b}1m,bold\n"
    write_file("es/cards.csv", deck)
    card_id = decks.parse("test", deck).cards_by_id.keys()[0]
    write_file("in", reply("a", card_id, 7, "4, \u{1b}[1m"))
    expect run_command("run es in --today 2027-01-07").stdout.starts_with("\u{fffd}1m: grade 4")

    row = run_command("list es").stdout.lines()[1]
    expect row.starts_with("\u{fffd}1m ") and row.ends_with("2.50  \u{fffd}[1m")
  })
}
