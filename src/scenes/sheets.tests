// Turning sheets on and off, and writing them.
import json
import server/scenarios { CommandResult, read_file, remove_file, run_command, write_file }
import ../samples { SavedCard, schedule_json }
import ./helpers {
  agua, cards, expect_run, flashcard_path, gato, perro, questions, reply, settings, sheet_path,
  sheet_reply, with_deck, with_sheets, write_words,
}

test "sheets are turned on and off, and the other settings are kept" with scenarios {
  with_deck(() => {
    (most, new) = each((30, 10), (1, 0), (1, 1), (500, 500))
    expect run_command("sheets es --cards {most} --new {new}")
      == CommandResult { stdout: "Sheets are on: {most} in all, {new} new.\n" }
    expect read_file("es/settings.json")?.contains("\"cards\": {most},") == true

    expect run_command("sheets es --off") == CommandResult { stdout: "Sheets are off.\n" }
    expect read_file("es/settings.json") == json.pretty(settings) + "\n"
  })
}

test "any other use of sheets changes nothing" with scenarios {
  with_deck(() => {
    options = each(
      "",
      each("--cards 3", "--new 0", "--cards 3 --off", "--new 0 --off", "--cards 3 --new 1 --off"),
      "--cards {each("0", "501", "-1", "2.5", "many", "99999999999999999999")} --new 0",
      "--cards 3 --new {each("4", "-1", "1 --new 2", "1 extra")}",
      "--off --off",
    )

    result = run_command("sheets es {options}")
    expect result.exit_code == 2 and result.stdout == "" and result.stderr != ""
    expect read_file("es/settings.json") == settings
  })
}

test "a day gets one sheet, whatever changes later" with scenarios {
  with_sheets("--cards 2 --new 2", () => {
    expect run_command("run es --today 2027-01-07")
      == CommandResult { stdout: "Wrote a sheet for 2027-01-07: 0 to review, 2 new, 1 waiting.\n" }
    expect questions(7) == ["(1) perro", "(2) niño"]
    expect read_file(flashcard_path("2027-01-07", perro)) is none

    remove_file(sheet_path(7))
    write_file("es/cards.csv", "front,back\nmesa,table\n")
    _ = run_command(each("sheets es --cards 9 --new 9", "run es --today 2027-01-08"))
    expect run_command("run es --today 2027-01-07")
      == CommandResult { stdout: "Wrote no sheet for 2027-01-07.\n" }
    expect read_file(sheet_path(7)) is none
  })
}

test "an empty sheet isn't written, and doesn't use up the day" with scenarios {
  with_sheets("--cards 2 --new 0", () => {
    expect run_command("run es --today 2027-01-07").stdout == "Wrote no sheet for 2027-01-07.\n"
    expect read_file(sheet_path(7)) is none

    write_file("in", reply("a", gato, 6, "4"))
    expect run_command("run es in --today 2027-01-07").stdout.lines()[2]
      == "Wrote a sheet for 2027-01-07: 1 to review, 0 new, 2 waiting."
    expect questions(7) == ["(1) gato"]
  })
}

test "a card is written once a day, on a sheet or alone" with scenarios {
  with_sheets("--cards 1 --new 1", () => {
    _ = run_command("run es --today 2027-01-07")
    _ = run_command("sheets es --off")
    expect run_command("run es --today 2027-01-07").stdout == "Wrote 2 flashcards for 2027-01-07.\n"
    expect read_file(flashcard_path("2027-01-07", perro)) is none

    expect run_command("run es --today 2027-01-08").stdout == "Wrote 3 flashcards for 2027-01-08.\n"
    write_file("es/cards.csv", "{cards}mesa,table\n")
    _ = run_command("sheets es --cards 9 --new 9")
    expect run_command("run es --today 2027-01-08").stdout
      == "Wrote a sheet for 2027-01-08: 0 to review, 1 new, 0 waiting.\n"
    expect questions(8) == ["(1) mesa"]
  })
}

test "a deck id that can't name a sheet stops the run before anything changes" with scenarios {
  with_deck(() => {
    write_file("es/settings.json", settings.replace("test", "my deck"))
    _ = run_command("sheets es --cards 2 --new 2")
    result = run_command("run es")
    expect result.exit_code == 2 and result.stderr.contains("deck_id")
    expect read_file("es/sheets.json") is none and read_file("es/schedule.json") is none
  })
}

// The owner's example, in which a deck is on its way when sheets are turned on.
fn with_example(scene: fn()) {
  schedule = schedule_json([
    SavedCard { front: "perro" },
    SavedCard { front: "gato", repetitions: 1, interval_days: 1, reviewed: 4, note: "like gateau" },
    SavedCard { front: "casa", repetitions: 1, interval_days: 1, ease: "2.36", reviewed: 6 },
    SavedCard { front: "libro", reviewed: 3 },
  ])

  with_deck(() => {
    write_words("perro gato mesa casa libro agua sol luna")
    write_file("es/schedule.json", schedule)
    expect run_command("sheets es --cards 4 --new 2")
      == CommandResult { stdout: "Sheets are on: 4 in all, 2 new.\n" }
    scene()
  })
}

test "three days of sheets" with scenarios {
  with_example(() => {
    expect_run("--today 2027-01-07", [
      "Wrote a sheet for 2027-01-07: 3 to review, 1 new, 3 waiting.",
    ])
    expect questions(7) == ["(1) gato", "(2) perro", "(3) casa", "(4) mesa"]

    write_words("luna sol agua libro mesa gato perro")
    quotation = "On Thu, Jan 7, 2027 at 8:00 AM Flashcards <a@example.org> wrote:\n4: 5\n> 4: 0"
    typed = "2: 4\n1. 2, not gateau\nthe French cake\n\n3:5\n\nAnn Lee\n12 High St"
    write_file("first", sheet_reply("s1", 7, "{typed}\n\n{quotation}"))
    expect_run("first first --today 2027-01-07", [
      "perro: grade 4, next due 2027-01-22",
      "gato: grade 2, next due 2027-01-08",
      "casa: grade 5, not counted, since it has left the deck",
      "Replies: 1 new, 1 seen before, 0 not understood.",
      "Wrote no sheet for 2027-01-07.",
    ])

    unclear = ["4: 5\n4: 3", "4: 5\n5: 3", "4", "4: 5\n1: 3 or 4", "4: 5\n1 3", "4: 5\n1:\n3"]
    var bad = "From a\n{read_file(sheet_path(7)) else panic("it was written")}\n"
    for at, text in unclear { bad.add(sheet_reply("b{at}", 7, text)) }
    bad.add(sheet_reply("b7", 7, "> 4: 5\n\n{quotation}"))
    bad.add(reply("b8", "sheet-test", 6, "1: 5", sent: 7) + reply("b9", "sheet-other", 7, "4: 5"))
    write_file("bad", bad)
    expect_run(
      "first bad --today 2027-01-08",
      lines: [
        "Replies: 0 new, 1 seen before, 9 not understood.",
        "Wrote a sheet for 2027-01-08: 1 to review, 2 new, 2 waiting.",
      ],
      exit_code: 1,
    )

    write_file(
      "more",
      sheet_reply("s3", 8, "2: 5\n3: 1, the sun\n\nGet Outlook for iOS").replace("12:00", "12:02")
        + reply("s2", "sheet-test", 7, "4: 3\n2: 5\n1: 0", sent: 8)
        + reply("f1", agua, 6, "4", sent: 8).replace("12:00", "12:03"),
    )
    expect_run("more --today 2027-01-09", [
      "mesa: grade 3, next due 2027-01-09",
      "perro: grade 5, not counted, since that review was already graded",
      "gato: grade 0, next due 2027-01-09",
      "luna: grade 5, next due 2027-01-09",
      "sol: grade 1, next due 2027-01-09",
      "agua: grade 4, next due 2027-01-09",
      "Replies: 3 new, 0 seen before, 0 not understood.",
      "Wrote a sheet for 2027-01-09: 4 to review, 0 new, 2 waiting.",
    ])

    expect run_command("sheets es --off") == CommandResult { stdout: "Sheets are off.\n" }
    fields = "In-Reply-To: <replaced@example.org>\nSubject: Re: [vocab-2027-01-09-sheet-test]"
    write_file("last", "Message-ID: <s4@x>\n{fields}\nDate: 9 Jan 2027 12:01 +0000\n\n4: 5\n")
    expect_run("last --today 2027-01-09", [
      "libro: grade 5, next due 2027-01-24",
      "Replies: 1 new, 0 seen before, 0 not understood.",
      "Wrote 2 flashcards for 2027-01-09.",
    ])

    expect run_command("list es").stdout.lines() == [
      "card   due         interval  repetitions  ease  note",
      "luna   2027-01-09         1            1  2.60",
      "sol    2027-01-09         1            0  1.96  the sun",
      "agua   2027-01-09         1            1  2.50",
      "libro  2027-01-24        15            3  2.60",
      "mesa   2027-01-09         1            1  2.36",
      "gato   2027-01-09         1            0  2.18  not gateau the French cake",
      "perro  2027-01-22        15            3  2.50",
    ]
  })
}
