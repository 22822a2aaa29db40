// Crashes, failing disks, and commands that run at the same time.
import server/scenarios {
  check_all_or_nothing, check_concurrent, remove_file, run_command, write_file,
}
import ./helpers {
  gato, nino, perro, questions, reply, sheet_path, sheet_reply, with_deck, with_sheets, write_words,
}

// Each init draws another deck id, so its settings can't be compared.
test "whatever fails, a second init starts the deck" with scenarios {
  with_deck(() => {
    check_all_or_nothing("init fr --to ann@example.org", reads: ["list fr"], ignored_files: [
      "fr/settings.json",
    ])
  })
}

test "whatever fails, the limits are saved whole or not at all" with scenarios {
  with_deck(() => check_all_or_nothing("sheets es --cards 3 --new 1"))
}

// A crash may leave part of a batch in the outbox, which is compared after the second run.
test "whatever fails, a second run finishes the day's work" with scenarios {
  set_time_limit(120s)
  with_deck(() => {
    write_file("in", reply("a", perro, 6, "2"))
    check_all_or_nothing("run es {each("", "in")} --today 2027-01-07", reads: ["list es"])
  })
}

test "whatever fails, a second run finishes the day's sheet" with scenarios {
  set_time_limit(120s)
  with_sheets("--cards 2 --new 2", () => {
    write_file("in", reply("a", gato, 6, "2"))
    check_all_or_nothing("run es in --today 2027-01-07", reads: ["list es"])
  })
}

test "whatever fails, a reply to a sheet is applied in full or not at all" with scenarios {
  set_time_limit(120s)
  with_sheets("--cards 3 --new 3", () => {
    _ = run_command("run es --today 2027-01-07")
    write_file("in", sheet_reply("a", 7, "1: 5\n2: 0\n3: 4"))
    check_all_or_nothing("run es in --today 2027-01-08", reads: ["list es"])
  })
}

test "a sheet that was numbered is finished as it was, whatever has changed" with scenarios {
  with_sheets("--cards 2 --new 2", () => {
    write_file("es/outbox", "")
    expect run_command("run es --today 2027-01-07").exit_code == 2
    remove_file("es/outbox")

    write_file("es/cards.csv", "front,back\ngato,cat\nperro,dog\n")
    (options, rest) =
      each(("--cards 1 --new 0", ""), ("--off", "Wrote 1 flashcard for 2027-01-07.\n"))
    _ = run_command("sheets es {options}")
    expect run_command("run es --today 2027-01-07").stdout
      == "Wrote a sheet for 2027-01-07: 0 to review, 2 new, 1 waiting.\n{rest}"
    expect questions(7) == ["(1) perro", "(2) niño"]
  })
}

test "a sheet that was sent before a crash keeps its numbers" with scenarios {
  with_sheets("--cards 2 --new 2", () => {
    simulate(() => { _ = run_command("run es --today 2027-01-07") })
    sent = questions(7)
    remove_file(sheet_path(7))

    write_words("gato niño perro")
    _ = run_command("sheets es --cards 1 --new 1")
    expect run_command("run es --today 2027-01-07").exit_code == 0
    again = questions(7)
    expect sent.is_empty() or again.is_empty() or again == sent

    sheet = if sent.is_empty() { again } else { sent }
    expect sheet == ["(1) perro", "(2) niño"] or sheet == ["(1) gato"]
    write_file("in", sheet_reply("a", 7, "1: 5"))
    expect run_command("run es in --today 2027-01-08").stdout.lines()[0]
      == "{sheet[0].trim_prefix("(1) ")}: grade 5, next due 2027-01-08"
  })
}

test "of two inits at once, one starts the deck and the other is refused" with scenarios {
  with_deck(() => {
    check_concurrent("init fr --to a@example.org", "init fr --to b@example.org", reads: ["list fr"])
  })
}

test "two commands at once act as if one ran after the other" with scenarios {
  with_deck(() => {
    write_file("one", reply("a", perro, 7, "5"))
    write_file("two", reply("b", nino, 7, "2") + reply("a", perro, 7, "5"))
    other = each("run es two --today 2027-01-07", "list es")
    check_concurrent("run es one --today 2027-01-07", other, reads: ["list es"])
  })
}

test "a run with sheets on takes turns with another, and with a change of limits" with scenarios {
  with_sheets("--cards 2 --new 2", () => {
    other = each("run es --today 2027-01-07", "sheets es --cards 1 --new 1", "sheets es --off")
    check_concurrent("run es --today 2027-01-07", other, reads: ["run es --today 2027-01-08"])
  })
}
