// Files in a deck's folder that are damaged or at their limits.
import server/scenarios { read_file, run_command, write_file }
import ../samples { SavedCard, schedule_json }
import ./helpers { flashcard_path, perro, reply, with_deck }

test "a damaged file stops the run, and is left as it is" with scenarios {
  with_deck(() => {
    path = each("es/settings.json", "es/cards.csv", "es/schedule.json", "es/sheets.json")
    write_file(path, "\{}")
    result = run_command("run es")
    expect result.exit_code == 2 and result.stdout == "" and result.stderr.contains(path)
    expect read_file(path) == "\{}"
  })
}

test "a schedule that can't be read isn't taken for an empty one" with scenarios {
  with_deck(() => {
    write_file("es/schedule.json/inside", "")
    result = run_command(each("run es --today 2027-01-07", "list es"))
    expect result.exit_code == 2 and result.stdout == "" and result.stderr.contains("schedule.json")
    expect read_file(flashcard_path("2027-01-07", perro)) is none
  })
}

test "a number that's out of range in the schedule stops the run" with scenarios {
  with_deck(() => {
    damaged = schedule_json([
      each(
        SavedCard { front: "perro", repetitions: each(Int.max_value(), 1_000_001, -1) },
        SavedCard { front: "perro", interval_days: each(Int.max_value(), 7_000_000_000_001, 0) },
        SavedCard { front: "perro", ease: each("92233720368547758.07", "1000000.01", "1.29") },
      ),
    ])

    write_file("es/schedule.json", damaged)
    write_file("in", reply("a", perro, 7, "5"))
    result = run_command(each("run es in --today 2027-01-07", "run es", "list es"))
    expect result.exit_code == 2 and result.stdout == ""
    expect result.stderr.contains("es/schedule.json")
    expect read_file("es/schedule.json") == damaged
  })
}

test "the largest numbers that are read can be reviewed, saved and read again" with scenarios {
  with_deck(() => {
    largest = SavedCard {
      front: "perro",
      repetitions: 1_000_000,
      interval_days: 2_900_000,
      ease: "1000000",
    }

    write_file("es/schedule.json", schedule_json([largest]))
    write_file("in", reply("a", perro, 7, "5").replace("vocab-2027-01-07", "vocab-9999-12-31"))
    expect run_command("run es in --today 9999-12-31").stdout.lines()[0]
      == "perro: grade 5, next due after 9999"
    expect run_command("list es").stdout.lines()[1]
      == "perro  after 9999  2900000000000      1000001  1000000.10"
  })
}

test "a front that's repeated in another spelling stops the run, with its line" with scenarios {
  with_deck(() => {
    write_file("es/cards.csv", "front,back\ncafé,coffee\nperro,dog\n cafe\u{301} ,a coffee\n")
    write_file("in", reply("a", perro, 7, "5"))
    result = run_command("run es in --today 2027-01-07")
    expect result.exit_code == 2 and result.stdout == "" and result.stderr.contains("line 4")
    expect read_file("es/schedule.json") is none
  })
}
