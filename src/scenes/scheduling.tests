// When replies count from, and what they do to a card's progress.
import server/scenarios { CommandResult, read_file, run_command, write_file }
import ../samples { SavedCard, schedule_json }
import ./helpers {
  casa, expect_run, flashcard_path, gato, luna, mesa, nino, perro, reply, sol, with_deck,
}

test "a late reply counts from its own day, and its card is next written as printed"
    with scenarios {
  with_deck(() => {
    late = reply("b", perro, 8, "4").replace("Date: 8 Jan", "Date: 10 Jan")
    write_file("in", reply("a", perro, 7, "4") + late)
    expect run_command("run es in --today 2027-01-12").stdout.lines()[1]
      == "perro: grade 4, next due 2027-01-16"

    for day in 13..=17 {
      _ = run_command("run es --today 2027-01-{day}")
      expect (read_file(flashcard_path("2027-01-{day}", perro)) is not none) == (day >= 16)
    }
  })
}

test "a slow clock doesn't put a reply before the one to an earlier flashcard" with scenarios {
  with_deck(() => {
    misdated = reply("b", perro, 8, "5").replace("Date: 8 Jan 2027", "Date: 1 Jan 1970")
    write_file("in", reply("a", perro, 7, "1") + misdated)
    expect run_command("run es in --today 2027-01-08").stdout.lines()[..2]
      == ["perro: grade 1, next due 2027-01-08", "perro: grade 5, next due 2027-01-09"]
  })
}

test "running twice on the same file gives the same schedule" with scenarios {
  with_deck(() => {
    write_file(
      "in",
      reply("a", perro, 7, "5") + reply("b", perro, 7, "4") + reply("c", nino, 7, "0"),
    )
    expect run_command("run es in in --today 2027-01-07").stdout.lines() == [
      "perro: grade 5, next due 2027-01-08",
      "perro: grade 4, not counted, since that review was already graded",
      "niño: grade 0, next due 2027-01-08",
      "Replies: 3 new, 3 seen before, 0 not understood.",
      "Wrote 0 flashcards for 2027-01-07.",
    ]

    saved = read_file("es/schedule.json")
    expect run_command("run es in --today 2027-01-07").stdout.lines()
      == ["Replies: 0 new, 3 seen before, 0 not understood.", "Wrote 0 flashcards for 2027-01-07."]
    expect read_file("es/schedule.json") == saved
  })
}

test "one lapse lowers the ease once, and the next lowers it again" with scenarios {
  with_deck(() => {
    write_file("es/cards.csv", "front,back\nperro,dog\ngato,cat\n")
    write_file("es/schedule.json", schedule_json([
      SavedCard { front: "perro" },
      SavedCard { front: "gato" },
    ]))

    write_file(
      "in",
      reply("a", perro, 7, "0", sent: 9)
        + reply("b", perro, 8, "0", sent: 9)
        + reply("c", perro, 9, "0, not pero")
        + reply("d", gato, 7, "4", sent: 9)
        + reply("e", gato, 8, "2", sent: 9)
        + reply("f", gato, 9, "1"),
    )

    expect run_command("run es in --today 2027-01-09") == CommandResult {
      stdout: "perro: grade 0, next due 2027-01-10\n".repeat(3)
        + "gato: grade 4, next due 2027-01-24\n"
        + "gato: grade 2, next due 2027-01-10\n"
        + "gato: grade 1, next due 2027-01-10\n"
        + "Replies: 6 new, 0 seen before, 0 not understood.\n"
        + "Wrote 0 flashcards for 2027-01-09.\n",
    }

    expect run_command("list es").stdout.lines()[1..] == [
      "perro  2027-01-10         1            0  1.70  not pero",
      "gato   2027-01-10         1            0  2.18",
    ]

    write_file("later", reply("g", perro, 10, "2") + reply("h", gato, 9, "0", sent: 11))
    expect run_command("run es in later --today 2027-01-11") == CommandResult {
      stdout: "perro: grade 2, next due 2027-01-11\n"
        + "gato: grade 0, next due 2027-01-12\n"
        + "Replies: 2 new, 6 seen before, 0 not understood.\n"
        + "Wrote 1 flashcard for 2027-01-11.\n",
    }

    expect run_command("list es").stdout.lines()[1..] == [
      "perro  2027-01-11         1            0  1.38  not pero",
      "gato   2027-01-12         1            0  2.18",
    ]
  })
}

test "a sitting that's split between two mailboxes lowers the ease once" with scenarios {
  with_deck(() => {
    write_file(
      "phone",
      reply("f1", perro, 4, "2", sent: 5)
        + reply("f2", nino, 4, "2", sent: 5)
        + reply("f3", nino, 6, "4")
        + reply("f4", perro, 6, "2", sent: 7),
    )
    expect_run("phone --today 2027-01-07", [
      "perro: grade 2, next due 2027-01-06",
      "niño: grade 2, next due 2027-01-06",
      "niño: grade 4, next due 2027-01-07",
      "perro: grade 2, next due 2027-01-08",
      "Replies: 4 new, 0 seen before, 0 not understood.",
      "Wrote 1 flashcard for 2027-01-07.",
    ])

    write_file(
      "laptop",
      reply("g1", perro, 5, "2") + reply("g2", nino, 5, "2") + reply("g3", perro, 7, "2"),
    )
    expect_run("laptop --today 2027-01-07", [
      "perro: grade 2, next due 2027-01-06",
      "niño: grade 2, next due 2027-01-06",
      "perro: grade 2, next due 2027-01-08",
      "Replies: 3 new, 0 seen before, 0 not understood.",
      "Wrote 0 flashcards for 2027-01-07.",
    ])

    expect run_command("list es").stdout.lines()[1..] == [
      "perro  2027-01-08         1            0  1.86",
      "niño   2027-01-06         1            0  2.18",
    ]
  })
}

test "replies with odd dates and headers are applied to a spreadsheet's word list" with scenarios {
  with_deck(() => {
    rows = "dog;perro;1\ncat;gato;1\nhouse;casa;1\ntable;mesa;2\nsun;sol;2\nmoon;luna;2\n"
    write_file("es/cards.csv", "\u{feff}Back;Front;Lesson\n{rows}".replace("\n", "\r\n"))
    schedule = schedule_json([
      SavedCard { front: "perro", repetitions: 3, interval_days: 15 },
      SavedCard {
        front: "luna",
        repetitions: 1,
        interval_days: 1,
        ease: "2.18",
        reviewed: 17,
        note: "moon",
      },
    ])
    lowered_on = `, "lowered_on": {"luna": ["2027-01-16"]}}`
    write_file("es/schedule.json", schedule.trim_suffix("}") + lowered_on)

    undated = "From ann\nMessage-ID: <u@x>\nIn-Reply-To: <other@x>\n"
      + "References: <vocab-2027-01-16-{gato}@x> <other@x>\nSubject: Re: gato\n\nGrade: ５\n\n"
    write_file(
      "in",
      undated
        + reply("late", casa, 16, "1, not caza", sent: 25)
        + reply("half", perro, 16, "4")
        + reply("again", luna, 15, "0", sent: 16).replace("12:00", "12:05")
        + reply("slow", mesa, 16, "3", sent: 2)
        + reply("early", sol, 21, "5", sent: 20),
    )

    result = run_command("run es in --today 2027-01-20")
    expect result.exit_code == 1 and result.stderr.contains("a day that hasn't come")
    expect result.stdout.lines() == [
      "mesa: grade 3, next due 2027-01-17",
      "perro: grade 4, next due 2027-02-23",
      "luna: grade 0, next due 2027-01-17",
      "casa: grade 1, next due 2027-01-21",
      "gato: grade 5, next due 2027-01-21",
      "Replies: 5 new, 0 seen before, 1 not understood.",
      "Wrote 3 flashcards for 2027-01-20.",
    ]

    expect run_command("list es").stdout.lines() == [
      "card   due         interval  repetitions  ease  note",
      "perro  2027-02-23        38            4  2.50",
      "gato   2027-01-21         1            1  2.60",
      "casa   2027-01-21         1            0  1.96  not caza",
      "mesa   2027-01-17         1            1  2.36",
      "sol    new",
      "luna   2027-01-17         1            0  2.18  moon",
    ]
  })
}
