# vocab

Spaced repetition by email. Each morning `vocab` writes the flashcards that are due as email
messages. You reply to each with a grade from 0 to 5, save the replies to a mailbox file, and run it
again to reschedule the cards with SM-2. It only reads and writes files, and sends nothing itself.

## Running it
`stet build` writes the program to tmp/main. Put it on your PATH as `vocab`.

    vocab init spanish --to ann@example.org
    echo 'perro,dog' >> spanish/cards.csv
    vocab run spanish

That leaves one .eml file for each due card in spanish/outbox. Send them however you like, such as:

    for mail in spanish/outbox/*.eml; do sendmail -t < "$mail" && rm "$mail"; done

Reply with the grade first, above the quoted message, and then a note if you like: `4`, or
`2, mixed it up with pero`. The note comes back with the card. Save your replies as an mbox file or
as .eml files, and then:

    vocab run spanish replies.mbox
    vocab list spanish

`run` applies the new replies, reports those that it couldn't understand, and writes any due cards
that it hasn't written today. It exits with 0, with 1 if it skipped a message but did the rest, and
with 2 if it had to stop. `--today 2027-01-31` acts as if it were that day. Replies go to your own
address, unless you give `init` another with `--from`.

cards.csv is yours to edit. Your addresses are in settings.json, and your progress in schedule.json.

## What's proved
- A grade that's read from a text begins one of its lines that isn't quoted with `>`, and has no
  "On … wrote:" line above it. Decoding the mail, and splitting and trimming its lines, are only
  tested.
- A card's ease is never under 1.3, and its ease, interval and repetitions follow SM-2's formulas.
- A new reply with a grade under 3 sets its card's repetitions to zero and its interval to one day.
- A reply whose Message-ID has been applied changes nothing, and applying the same replies twice
  leaves the schedule as applying them once does. Reading the Message-ID, and saving the schedule
  between runs, are only tested.
- Applying a reply leaves every other card's progress as it was. Finding its card is only tested.

## What's only tested
- That good replies are accepted, and that doubtful ones are reported and change nothing.
- Other kinds of quotation: a wrapped "On … wrote:" line, other languages' and Outlook's.
- Reading CSV and mbox files, writing the emails, and which cards are written on which day. One test
  plays a learner for 120 days against a separate model, and another reads 100,000 replies.
- That a second run finishes the work after a crash, a power cut or a disk error, and that two runs
  at once take turns.

Saved files are checked as they're read, and a damaged one stops the run.
