// Starting a deck, and what its settings do.
import json
import server/scenarios { CommandResult, read_file, remove_file, run_command, write_file }
import ../decks
import ./helpers { cards, settings, with_deck }

test "init starts an empty deck, once" with scenarios {
  with_deck(() => {
    expect run_command("init fr --to ann@example.org")
      == CommandResult { stdout: "Started a deck. Put your words in its cards.csv.\n" }
    expect read_file("fr/cards.csv") == "front,back\n"
    expect run_command("run fr --today 2027-01-07")
      == CommandResult { stdout: "Wrote 0 flashcards for 2027-01-07.\n" }

    expect run_command("init es --to bob@example.org")
      == CommandResult { exit_code: 2, stderr: "vocab: \"es\" already has a deck\n" }
    expect read_file("es/settings.json") == settings
    expect run_command("init de --to bob").stderr.contains("must be an email address")
  })
}

test "init keeps the cards that are there" with scenarios {
  with_deck(() => {
    remove_file("es/settings.json")
    expect run_command("init es --to ann@example.org").exit_code == 0
    expect read_file("es/cards.csv") == cards
  })
}

test "a folder with no deck is refused" with scenarios {
  with_deck(() => {
    remove_file("es/settings.json")
    expect run_command(each("run es", "list es", "sheets es --off")) == CommandResult {
      exit_code: 2,
      stderr: "vocab: \"es\" has no deck, so start one with `vocab init`\n",
    }
  })
}

data Saved { deck_id: Text }
Saved is json.Json

// Starts a deck with one card, and returns the flashcard that it writes.
fn first_flashcard(folder: Str, options: Str) -> Text {
  expect run_command("init {folder} {options}").exit_code == 0
  write_file("{folder}/cards.csv", "front,back\nperro,dog\n")
  expect run_command("run {folder} --today 2027-01-07").exit_code == 0

  saved = json.decode<Saved>(read_file("{folder}/settings.json") else "")
  card_id = decks.parse(saved.deck_id, "front,back\nperro,dog\n").cards_by_id.keys()[0]
  read_file("{folder}/outbox/vocab-2027-01-07-{card_id}.eml") else panic("it was written")
}

test "flashcards go to the learner, from the address for replies" with scenarios {
  with_deck(() => {
    own = first_flashcard("fr", "--to ann@example.org").lines()
    expect own.has("To: ann@example.org") and own.has("From: Flashcards <ann@example.org>")

    other = first_flashcard("de", "--to ann@example.org --from cards@example.com").lines()
    expect other.has("To: ann@example.org") and other.has("From: Flashcards <cards@example.com>")
  })
}

test "a reply to one deck doesn't grade the same word in another" with scenarios {
  with_deck(() => {
    flashcard = first_flashcard("fr", "--to ann@example.org")
    _ = first_flashcard("de", "--to ann@example.org")
    subject = flashcard.lines().first_where(line => line.starts_with("Subject:")) else ""
    write_file("in", "Message-ID: <a@x>\n{subject}\n\n5\n")
    expect run_command("run de in --today 2027-01-07").stderr.contains("isn't in this deck")
    expect run_command("run fr in --today 2027-01-07").stdout.lines()[0]
      == "perro: grade 5, next due 2027-01-08"
  })
}

test "a flashcard is passed over even if the mail service replaced its Message-ID" with scenarios {
  with_deck(() => {
    flashcard = first_flashcard("fr", "--to ann@example.org")
    write_file("in", flashcard.replace("Message-ID: <vocab-", "Message-ID: <replaced-"))
    expect run_command("run fr in --today 2027-01-07") == CommandResult {
      stdout: "Replies: 0 new, 0 seen before, 0 not understood.\n"
        + "Wrote 0 flashcards for 2027-01-07.\n",
    }
  })
}

test "list shows new cards" with scenarios {
  with_deck(() => {
    expect run_command("list es").stdout.lines()
      == ["card   due  interval  repetitions  ease  note", "perro  new", "niño   new"]
  })
}
