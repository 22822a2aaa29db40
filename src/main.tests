// These tests run the real main on a simulated machine.
import server/scenarios {
  CommandResult, check_all_or_nothing, read_file, remove_file, run_command, write_file,
}

const settings = `{"deck_id":"test","to":"ann@example.org","from":"cards@example.com"}`
const cards = "front,back\nperro,dog\nniño,child\n"

fn with_deck(scene: fn()) {
  files: [(Str, [u8])] = [("es/settings.json", settings), ("es/cards.csv", cards)]
  scenarios.run(main, autostart: false, files: files, scene)
}

fn flashcard_path(day: Str, card_id: Str) -> Text { "es/outbox/vocab-{day}-{card_id}.eml" }

// Replies that are already in mailboxes depend on these ids, so they mustn't change.
const perro = "f18d007182e1"
const nino = "7699ba9a0e56"

test "init starts an empty deck, once" with scenarios {
  with_deck(() => {
    expect run_command("init fr --to ann@example.org")
      == CommandResult { stdout: "Started a deck. Put your words in its cards.csv.\n" }
    expect read_file("fr/cards.csv") == "front,back\n"
    expect run_command("run fr --today 2027-01-07")
      == CommandResult { stdout: "Wrote 0 flashcards for 2027-01-07.\n" }

    expect run_command("init es --to bob@example.org")
      == CommandResult { exit_code: 2, stderr: "vocab: \"es\" already has a deck\n" }
    expect read_file("es/settings.json") == settings
    expect run_command("init de --to bob").stderr.contains("must be an email address")
  })
}

test "init keeps the cards that are there" with scenarios {
  with_deck(() => {
    remove_file("es/settings.json")
    expect run_command("init es --to ann@example.org").exit_code == 0
    expect read_file("es/cards.csv") == cards
  })
}

test "a due card is written once a day" with scenarios {
  with_deck(() => {
    expect run_command("run es --today 2027-01-07")
      == CommandResult { stdout: "Wrote 2 flashcards for 2027-01-07.\n" }
    expect read_file(flashcard_path("2027-01-07", perro))?.contains("Answer: dog") == true
    expect read_file(flashcard_path("2027-01-07", nino))?.contains("Answer: child") == true

    // Sending a flashcard removes it, and it mustn't be sent twice.
    remove_file(flashcard_path("2027-01-07", perro))
    expect run_command("run es --today 2027-01-07").stdout == "Wrote 0 flashcards for 2027-01-07.\n"
    expect read_file(flashcard_path("2027-01-07", perro)) is none
    expect run_command("run es --today 2027-01-08").stdout == "Wrote 2 flashcards for 2027-01-08.\n"
  })
}

test "a damaged file stops the run, and is left as it is" with scenarios {
  with_deck(() => {
    path = each("es/settings.json", "es/cards.csv", "es/schedule.json")
    write_file(path, "\{}")
    result = run_command("run es")
    expect result.exit_code == 2 and result.stdout == "" and result.stderr.contains(path)
    expect read_file(path) == "\{}"
  })
}

test "list shows new cards" with scenarios {
  with_deck(() => {
    expect run_command("list es").stdout.lines()
      == ["card   due  interval  repetitions  ease  note", "perro  new", "niño   new"]
  })
}

// A crash may leave part of a batch in the outbox, which is compared after the second run.
test "whatever fails, a second run finishes the day's batch" with scenarios {
  with_deck(() => check_all_or_nothing("run es --today 2027-01-07", reads: ["list es"]))
}
