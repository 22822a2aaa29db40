// Reading the replies to a sheet.
import server/scenarios { run_command, write_file }
import ../samples { html, plain }
import ./helpers {
  cards, expect_applied, expect_reported, mime_reply, reply, sheet_reply, with_sheet_of_three,
  with_sheets, write_words,
}

test "a number keeps its card through any edit, and its reply is applied once" with scenarios {
  with_sheets("--cards 3 --new 3", () => {
    _ = run_command("run es --today 2027-01-07")
    write_file("es/cards.csv", "front,back\ngato,cat\nperro,dog\n")
    _ = run_command("sheets es {each("--off", "--cards 1 --new 0")}")
    write_file("in", sheet_reply("a", 7, "3: 1, like gateau\n2: 4\n1: 5"))
    expect run_command("run es in in --today 2027-01-07").stdout.lines()[..4] == [
      "gato: grade 1, next due 2027-01-08",
      "niño: grade 4, not counted, since it has left the deck",
      "perro: grade 5, next due 2027-01-08",
      "Replies: 1 new, 1 seen before, 0 not understood.",
    ]

    write_file("es/cards.csv", "{cards}gato,cat\n")
    _ = run_command("run es in --today 2027-01-07")
    expect run_command("list es").stdout.lines()[1..] == [
      "perro  2027-01-08         1            1  2.60",
      "niño   new",
      "gato   2027-01-08         1            0  1.96  like gateau",
    ]
  })
}

test "a reply to a sheet is reported whole, with the number that's wrong" with scenarios {
  with_sheets("--cards 2 --new 2", () => {
    _ = run_command("run es --today 2027-01-07")
    _ = run_command("run es --today 2027-01-09")
    foreign = "it answers a sheet that this deck didn't write"
    (message, reason) = each(
      (sheet_reply("a", 7, "1: 5\n2: 4\n01: 5"), "number 1 is repeated"),
      (sheet_reply("a", 7, "1: 5\n3: 4"), "number 3 isn't on that sheet"),
      (sheet_reply("a", 7, "1: 5\n0: 4"), "number 0 isn't on that sheet"),
      (sheet_reply("a", 7, "1: 5\n2:"), "number 2 has no grade from 0 to 5 on its line"),
      (
        sheet_reply("a", 7, "5"),
        "its new text doesn't begin with a number and its grade, as in 3: 2",
      ),
      (sheet_reply("a", 6, "1: 5"), foreign),
      (reply("a", "sheet-other", 7, "1: 5"), foreign),
      (sheet_reply("a", 9, "1: 5"), "it answers a flashcard for a day that hasn't come"),
    )

    expect_reported(message, reason)
  })
}

test "a number in round brackets doesn't become part of a note" with scenarios {
  with_sheet_of_three(() => {
    expect_reported(
      mime_reply("a", "sheet-test", plain("1: 4\n(2) 3\n(3) 5")),
      "number 1 has a note that runs on to a line that begins with a digit",
    )
  })
}

test "an unclear grade line above a quotation is reported, whatever its mark" with scenarios {
  with_sheet_of_three(() => {
    (unclear, reason) = each(
      ("no idea:", "has no grade from 0 to 5 on its line"),
      ("3 or 4, not sure of this:", "seems to have more than one grade"),
    )

    typed = "1. 4\n2{each(".", ":")} {unclear}\n> (2) gato = cat\n3. 5"
    expect_reported(mime_reply("a", "sheet-test", plain(typed)), "number 2 {reason}")
  })
}

test "an attribution that begins like a grade line is known by its year" with scenarios {
  with_sheet_of_three(() => {
    typed = "3. 4\n\n5. jan. 2027 skrev Ann:\n> 1. 0"
    expect_applied(mime_reply("a", "sheet-test", plain(typed)), "casa", 4)
  })
}

test "an old grade isn't read below a wrapped or capital From header, or an hr" with scenarios {
  with_sheet_of_three(() => {
    (form, note) = each(
      (plain("2: 5\n\nFrom: Ann Lee\n<ann@example.org>\nSent: Thursday\n\n1: 0"), ""),
      (plain("2: 5, easy\nFROM: Ann\nSENT: Thursday\n\n1: 0"), "easy"),
      (
        html("<div>2: 5</div><hr><div>Lähettäjä: Ann<br>Lähetetty: torstai</div><div>1: 0</div>"),
        "",
      ),
    )

    expect_applied(mime_reply("a", "sheet-test", form), "gato", 5, note)
  })
}

test "a grade below what may be an unknown header is reported" with scenarios {
  with_sheet_of_three(() => {
    form = each(
      plain("2: 5\n\nKimden: Ann\nGönderildi: Perşembe\n\n1: 0"),
      plain("2: 5\n\n寄件者：Ann\n寄件日期：星期四\n\n1: 0"),
      html("<p>2: 5</p><p>From: Ann</p><p>Sent: Thursday</p><p>1: 0</p>"),
      html("<p>2: 5</p><p>On Thursday, Ann</p><p>wrote:</p><p>1: 0</p>"),
    )

    expect_reported(
      mime_reply("a", "sheet-test", form),
      "number 1 is below a line with a colon, which may begin a quoted message",
    )
  })
}

test "a colon is harmless in a note, in a quotation, or below the last grade" with scenarios {
  with_sheet_of_three(() => {
    typed = "1: 4\nexample: el perro\n\nthis one was harder\n> (2) gato: cat\n2: 2\n\nTel: 555 0100"
    write_file("in", mime_reply("a", "sheet-test", plain(typed)))
    expect run_command("run es in --today 2027-01-07").exit_code == 0
    expect run_command("list es").stdout.lines()[1..] == [
      "perro  2027-01-08         1            1  2.50  example: el perro",
      "gato   2027-01-08         1            0  2.18",
      "casa   new",
    ]
  })
}

test "what ends the new text is either passed over or reported, by what it may be" with scenarios {
  with_sheets("--cards 4 --new 4", () => {
    write_words("perro gato casa mesa")
    _ = run_command("run es --today 2027-01-07")
    typed = [
      "1: 4\n\n8:05, 7 января 2027 г., Ann <ann@example.org>:\n2: 0",
      "２：５、easy\nexample: el gato",
      "3: 3\n\n(4) no idea:\n> (4) mesa",
      "4: 4\n(1) no idea:\n> (1) perro",
      "4: 3, in 1984\n1: 5, like this:",
    ]

    var file = ""
    for at, text in typed { file.add(mime_reply("a{at}", "sheet-test", plain(text))) }
    write_file("in", file)
    result = run_command("run es in --today 2027-01-07")
    expect result.exit_code == 1
    expect result.stdout.lines() == [
      "perro: grade 4, next due 2027-01-08",
      "gato: grade 5, next due 2027-01-08",
      "casa: grade 3, next due 2027-01-08",
      "Replies: 3 new, 0 seen before, 2 not understood.",
      "Wrote no sheet for 2027-01-07.",
    ]

    expect result.stderr.lines().map(line => line.cut_text("\": ").1 else line) == [
      "number 4 has a note that runs on to a line that begins with a digit",
      "number 4 can't be told from the start of the quoted message",
    ]

    expect run_command("list es").stdout.lines()[1..] == [
      "perro  2027-01-08         1            1  2.50",
      "gato   2027-01-08         1            1  2.60  easy example: el gato",
      "casa   2027-01-08         1            1  2.36",
      "mesa   new",
    ]
  })
}

test "a reply with several flaws is reported for the one at its end" with scenarios {
  with_sheet_of_three(() => {
    expect_reported(
      mime_reply("a", "sheet-test", plain("1: 9\n\nKimden: Ann\n2: 4\n3:\n> (3) casa")),
      "number 3 has no grade from 0 to 5 on its line",
    )
  })
}
