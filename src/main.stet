// vocab schedules flashcards with SM-2, from graded replies to the emails that it writes.

import cli
import io
import system
import time { Date }
import zone
import ./decks { Deck }
import ./flashcards
import ./folders { Address, Contents }
import ./inboxes { Calendar, Inbox }
import ./outgoing { Addresses }
import ./reports
import ./schedules { Schedule }
import ./sheets { CardLimit, History, Limits, NewLimit, Sheet }
import ./tags { Tag }

// Writes flashcards as emails, and schedules them from your graded replies.
data Options { command: Command }

type Command =
  | init(folder: cli.File, Init)                           // start a deck in a folder
  | run(folder: cli.File, mailboxes: List<cli.File>, Run)  // apply replies, and write what's due
  | list(folder: cli.File)                                 // show each card's schedule
  | sheets(folder: cli.File, Sheets)                       // get one numbered sheet a day, or stop

data Init {
  to: Address,     // where flashcards go
  from: Address?,  // where replies go, if that's another address
}

data Run {
  today: Date?,  // act as if it were this day, written as 2027-01-31
}

data Sheets {
  cards: CardLimit?,  // the most cards on a sheet
  new: NewLimit?,     // how many of those may be new
  off: Bool,          // go back to one email for each card
}

Options is cli.Cli { command as "COMMAND" }
Init is cli.Cli { to as "--to ADDRESS", from as "--from ADDRESS" }
Run is cli.Cli { today as "--today DATE" }
Sheets is cli.Cli { cards as "--cards N", new as "--new N" }

const sheets_usage: LogLine = "give --cards N with a --new of at most N, or else --off alone"

const exit_not_understood: u8 = 1
const exit_stopped: u8 = 2

// Whatever command saves a schedule, it's the one that was loaded, with the inbox's reviews
// applied.
claim before folders.save_schedule(folder, saved) {
  last folders.load(loaded_from) returned loaded
    and identical(loaded_from, folder)
    and last Inbox.reviews returned reviews
    and schedules.is_result(saved, loaded.schedule, reviews)
}

// A schedule says which flashcards were written, so they're saved before it is.
claim before folders.save_schedule(folder, _) {
  last folders.load returned loaded
    and if loaded.sheet_limits is none {
      last next_batch returned batch and folders.save_to_outbox(folder, batch) returned _
    } else {
      not next_batch called
    }
}

// No sheet's numbers are ever changed or lost.
claim before folders.save_history(folder, saved) {
  last folders.load(loaded_from) returned loaded
    and identical(loaded_from, folder)
    and sheets.keeps_sheets(loaded.history, saved)
}

claim never uses Schedule.mark_written except [next_batch]
claim never uses Schedule.mark_sheet_written except [write_sheet]
claim never uses Sheet.write except [write_sheet]

claim never uses files except [
  files.read,
  folders.create,
  folders.lock,
  folders.save_to_outbox,
  folders.save_history,
  folders.save_schedule,
  folders.set_sheet_limits,
]

fn init(folder: Path, options: Init) -> u8 {
  folders.create(folder, options.to, options.from else options.to)
  Console.print("Started a deck. Put your words in its cards.csv.")
  0
}

fn run(folder: Path, mailboxes: [cli.File], options: Run) -> u8 {
  claim before folders.load(_) { folders.lock(folder) returned _ }
  claim if succeeds { folders.save_schedule returned _ }

  _lock = folders.lock(folder)
  var contents = folders.load(folder), inbox = Inbox.new()
  now = Clock.now()
  calendar = local_calendar(now, options.today)
  for mailbox in mailboxes {
    file = io.read(mailbox.path())
    inbox.add_mailbox(
      mailbox.text(),
      file,
      contents.deck,
      contents.history,
      contents.schedule,
      calendar,
    )
  }

  reviews = inbox.reviews()
  outcomes = contents.schedule.apply_all(reviews)

  today = calendar.today
  var written = List<Text>()
  if write_sheet(folder, edit contents, today, now) is some(sheet) {
    written.push(reports.sheet_line(sheet, today))
  }

  if contents.sheet_limits is none {
    batch = next_batch(contents.deck, contents.addresses, edit contents.schedule, today, now)
    folders.save_to_outbox(folder, batch)
    written.push("Wrote {batch.size.with_noun("flashcard", "flashcards")} for {today}.")
  }

  // The schedule says what was written, so it's saved last. After a crash in between, the next run
  // writes the same files again.
  folders.save_schedule(folder, contents.schedule)

  for problem in inbox.problems { io.print_error(reports.problem_line(problem)) }
  for at, review in reviews {
    for line in reports.review_lines(review, outcomes[at]) { Console.print(line) }
  }

  if not mailboxes.is_empty() { Console.print(reports.reply_totals(inbox, outcomes)) }
  Console.print(if written.is_empty() { "Wrote no sheet for {today}." } else { written.join("\n") })
  if inbox.problems.is_empty() { 0 } else { exit_not_understood }
}

fn local_calendar(now: Moment, today: Date?) -> Calendar {
  local = zone.local(system.time_zone())
  Calendar { zone: local, today: today else local.to_local(now).date }
}

// Even with sheets off, this finishes a sheet that an earlier run numbered today.
fn write_sheet(folder: Path, edit contents: Contents, today: Date, now: Moment) -> Sheet? {
  spec before = (old contents).schedule
  claim identical(contents.schedule.entries, before.entries)
  claim identical(contents.schedule.applied, before.applied)
  claim identical(contents.schedule.lowered_on, before.lowered_on)
  claim if before.sheet_days.has(today) { folders.save_to_outbox never called }

  claim before Sheet.write(numbered, _, _, _, day, _) {
    day == today and last History.next_sheet returned chosen and chosen == numbered
  }

  // A sheet that's numbered now keeps to the saved limits.
  claim if succeeds and result is some(written) and not (old contents).history.by_day.has(today) {
    contents.sheet_limits is some(set) and sheets.is_within(written, set, before)
  }

  // Neither the sheet nor its cards will be written again today.
  claim if succeeds and result is some(written) {
    contents.schedule.sheet_days.has(today)
      and every front in written.fronts { contents.schedule.last_written.get(front) == today }
  }

  // A sheet reaches the outbox only once its own numbers have been saved.
  claim before folders.save_to_outbox(_, messages) {
    last Sheet.write(numbered, _, _, _, day, _) returned message
      and messages == [message]
      and last folders.save_history(_, saved) returned _
      and saved.by_day.get(day) == numbered
  }

  claim before Schedule.mark_sheet_written(_, _, _) { folders.save_to_outbox returned _ }

  limits = contents.sheet_limits
  sheet = try contents.history.next_sheet(contents.deck, contents.schedule, limits, today)
  mail = sheet.write(contents.deck, contents.schedule, contents.addresses, today, now)
  folders.save_history(folder, contents.history)
  folders.save_to_outbox(folder, [mail])
  contents.schedule.mark_sheet_written(sheet.fronts, today)
  sheet
}

fn next_batch(
  deck: Deck,
  addresses: Addresses,
  edit schedule: Schedule,
  today: Date,
  now: Moment,
) -> List<(Tag, Text)> {
  spec before = old schedule
  claim identical(schedule.entries, before.entries) and identical(schedule.applied, before.applied)
  claim identical(schedule.lowered_on, before.lowered_on)

  // Only a card that's due is written, and not twice in a day.
  claim every (tag, _) in result {
    tag.day == today
      and tag.topic is :card(id)
      and deck.cards_by_id.get(id) is some(card)
      and before.is_due(card.front, today)
      and before.last_written.get(card.front) != today
  }

  // No card that's due is left out.
  claim every _, card in deck.cards_by_id {
    if before.is_due(card.front, today) { schedule.last_written.get(card.front) == today }
  }

  // A card is marked as written only if it's in the batch.
  claim every front: Text {
    schedule.last_written.get(front) == before.last_written.get(front) or any (tag, _) in result {
      tag.topic is :card(id) and deck.cards_by_id.get(id)?.front == front
    }
  }

  var batch = List<(Tag, Text)>()
  for card_id, card in deck.cards_by_id {
    invariant every front: Text {
      schedule.last_written.get(front) == today
        or schedule.last_written.get(front) == before.last_written.get(front)
    }

    invariant every front, day in before.last_written {
      if day == today { schedule.last_written.get(front) == today }
    }

    if not schedule.needs_writing(card.front, today) { continue }
    message = flashcards.write(card, schedule.note(card.front), addresses, today, now)
    batch.push((Tag { topic: :card(card_id), day: today }, message))
    schedule.mark_written(card.front, today)
  }

  batch
}

fn list(folder: Path) -> u8 {
  contents = folders.load(folder)
  io.with_stdout(add => add(reports.card_table(contents.deck, contents.schedule)))
  0
}

fn set_sheets(folder: Path, options: Sheets) -> u8 {
  // cli allows a repeated option, which this command has to refuse.
  if ["--cards", "--new", "--off"].any(name => Env.args().count(arg => arg.starts_with(name)) > 1) {
    return cli.report(cli.invalid("vocab", "an option was given twice"))
  }

  match (options.cards, options.new, options.off) {
    (some(cards), some(new), false) if new <= cards => {
      folders.set_sheet_limits(folder, Limits { cards, new })
      Console.print("Sheets are on: {cards} in all, {new} new.")
    }
    (none, none, true) => {
      folders.set_sheet_limits(folder, none)
      Console.print("Sheets are off.")
    }
    else => return cli.report(cli.invalid("vocab", sheets_usage))
  }

  0
}

fn main() -> u8 {
  options = cli.read<Options>("vocab") catch e { return cli.report(e) }
  {
    match options.command {
      :init(folder, init_options) => init(folder.path(), init_options)
      :run(folder, mailboxes, run_options) => run(folder.path(), mailboxes, run_options)
      :list(folder) => list(folder.path())
      :sheets(folder, sheet_options) => set_sheets(folder.path(), sheet_options)
    }
  } catch e {
    io.report(exit_stopped, "vocab: {e}")
  }
}
