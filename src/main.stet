// vocab schedules flashcards with SM-2, from graded replies to the emails that it writes.

import cli
import io
import system
import time { Date }
import zone { Zone }
import ./flashcards { Tag }
import ./folders { Address }
import ./reports

// Writes flashcards as emails, and schedules them from your graded replies.
data Options { command: Command }

type Command =
  | init(folder: cli.File, Init)  // start a deck in a folder
  | run(folder: cli.File, Run)    // write the flashcards that are due
  | list(folder: cli.File)        // show each card's schedule

data Init {
  to: Address,     // where flashcards go
  from: Address?,  // where replies go, if that's another address
}

data Run {
  today: Date?,  // act as if it were this day, written as 2027-01-31
}

Options is cli.Cli { command as "COMMAND" }
Init is cli.Cli { to as "--to ADDRESS", from as "--from ADDRESS" }
Run is cli.Cli { today as "--today DATE" }

const exit_stopped: u8 = 2

fn init(folder: Path, options: Init) -> u8 {
  folders.create(folder, options.to, options.from else options.to)
  Console.print("Started a deck. Put your words in its cards.csv.")
  0
}

fn run(folder: Path, options: Run) -> u8 {
  _lock = folders.lock(folder)
  now = Clock.now()
  today = options.today else zone.local(system.time_zone()).to_local(now).date
  folders.Contents { addresses, deck, schedule: saved } = folders.load(folder)

  var schedule = saved, batch = List<(Tag, Text)>()
  for card_id, card in deck.cards_by_id {
    if not schedule.needs_flashcard(card.front, today) { continue }
    message = flashcards.write(card, schedule.note(card.front), addresses, today, now)
    batch.push((Tag { card_id, day: today }, message))
    schedule.mark_written(card.front, today)
  }

  // The schedule says that these were written, so it's saved after them. After a crash in between,
  // the next run writes the same files again.
  folders.save_flashcards(folder, batch)
  folders.save_schedule(folder, schedule)
  Console.print("Wrote {batch.size.with_noun("flashcard", "flashcards")} for {today}.")
  0
}

fn list(folder: Path) -> u8 {
  contents = folders.load(folder)
  io.with_stdout(add => add(reports.card_table(contents.deck, contents.schedule)))
  0
}

fn main() -> u8 {
  options = cli.read<Options>("vocab") catch e { return cli.report(e) }
  {
    match options.command {
      :init(folder, init_options) => init(folder.path(), init_options)
      :run(folder, run_options) => run(folder.path(), run_options)
      :list(folder) => list(folder.path())
    }
  } catch e {
    io.report(exit_stopped, "vocab: {e}")
  }
}
