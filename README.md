# vocab

`vocab` lets you learn words by email, with no app. Each morning it writes the flashcards that are
due as email messages, and you reply to each with a grade from 0 (no idea) to 5 (perfect). It reads
your saved replies, and uses the SM-2 method to decide when you should see each card again. It reads
only what you typed, and leaves out the earlier messages that your mail program quotes.

It works on files, and neither sends nor fetches mail itself.

## A first session
Run `stet build`, which writes the program to tmp/main, and put that on your PATH as `vocab`. Then
start a deck in a new folder, add a word, and write the day's flashcards. The examples use `--today`
so that they print the same on any day, and you would normally leave it out.

```console
$ vocab init spanish --to ann@example.org
Started a deck. Put your words in its cards.csv.
$ echo 'perro,dog' >> spanish/cards.csv
$ vocab run spanish --today 2027-01-07
Wrote 1 flashcard for 2027-01-07.
```

The flashcard is now an .eml file in spanish/outbox. You would send it to yourself, reply to it, and
save the reply. To try that without any mail, make a reply by hand. The subject says which card it
answers, and its text is a grade of 4 with a note.

```console
$ echo 'Message-ID: <first-reply@example.org>' > reply.eml
$ grep '^Subject:' spanish/outbox/*.eml >> reply.eml
$ printf '\n4, not pero\n\n> Question: perro\n' >> reply.eml
```

Give the reply to `run`, and then look at the schedule.

```console
$ vocab run spanish reply.eml --today 2027-01-07
perro: grade 4, next due 2027-01-08
Replies: 1 new, 0 seen before, 0 not understood.
Wrote 0 flashcards for 2027-01-07.
$ vocab list spanish
card   due         interval  repetitions  ease  note
perro  2027-01-08         1            1  2.50  not pero
```

The interval is in days, and the repetitions count your passes in a row. The higher the ease, the
faster the interval grows. Your note comes back with the card.

## Each day
Save your replies as an mbox file or as .eml files. Then run `vocab`, and send what it has written
in any way that you like:

    vocab run spanish replies.mbox
    for mail in spanish/outbox/*.eml; do sendmail -i -t < "$mail" && rm "$mail"; done

`run` applies the new replies, reports those that it couldn't understand, and writes every due card
that it hasn't written today. It's safe to give it the same replies again. It exits with 1 if it
skipped a message but did the rest, with 2 if it had to stop, and otherwise with 0.

When you reply, put the grade first, above the quoted message, and put any note on the grade's line.
Replies go to your own address, unless you give `init` another with `--from`. A reply that has no
plain text is read from its HTML, by the same rules. An attached file is never read.

cards.csv is yours to edit. Your addresses and limits are in settings.json, and your progress is in
schedule.json. If a file is malformed or has a number that's out of range, the run stops before
anything changes. Damage that leaves a plausible value can't be noticed.

## One sheet a day
If you would rather answer one email a day, turn sheets on:

    vocab sheets spanish --cards 30 --new 10

From then on, `run` writes one email a day in place of flashcards. It has up to 30 numbered cards:
those that are due for review, longest overdue first, and then up to 10 new ones if there's room.
`--cards` may be 1 to 500, and `--new` 0 to that. Reply with a line for each card that you grade:

    1: 4
    3: 2, not pero

`3:2` and `3. 2` work too. Cards that you skip stay due, and you may reply more than once. If a
number or a grade is wrong, the whole reply is reported and none of it is applied.

`vocab sheets spanish --off` goes back to flashcards, and replies to both kinds always work. Keep
sheets.json, which says which card had each number on each day.

## Limits
Some mail gives a grade that you didn't mean:
- A space is enough between a grade and a note, so `5 minutes and I still forgot` is a 5.
- A forwarded flashcard gives a grade if it begins with one. So does an out-of-office reply that has
  no Auto-Submitted field.
- Not every way to introduce a quotation is known. An old grade can be read if its quotation has no
  `>` marks, and the unknown wording above it has no colon. That can also happen if the wording is
  directly below a grade or its note, since a line there is more of the note even if it has a colon.
- On a sheet, a note that's wrapped just before `2. 3 times` grades number 2.
- Text that a style hides is read.
- Every message in a file counts, even a draft or one that's marked as deleted. Thunderbird keeps
  deleted messages in a folder's file until you compact it, so do that first.
- An mbox file has to escape its "From " lines. If your mail program doesn't, a message that's
  copied into a reply can be read as a reply of its own, and its old grade applied. A quoted
  `>From ` line can also end up in a note. Saving replies as .eml files avoids both.

Some grades and notes are left out, and a card whose grade is left out stays due:
- A note ends at the first blank or quoted line after the grade, so a note after a blank line is
  dropped. A signature with no blank line above it may join the note.
- On a sheet, a second grade on the same line can end up in the note.
- On a sheet, a line such as `2 3` or `(2) 3` that lacks its colon is reported only if it's the
  first line, or is directly below a grade or its note. After a blank line it passes for a
  signature.
- Grades below a line that ends the new text aren't read. That may be a rule of dashes, or a line of
  a note that ends with a colon, and has a date or is just above a quotation. It may also be an
  unclear line such as `2. no idea since 2026:`, which looks like `5. jan. 2027 skrev Ann:`.
- In an HTML reply, a `<blockquote>` counts as quoted, even if your webmail uses one to indent. Any
  other quotation has to be marked as in plain text. An `<hr>` counts as a rule of dashes. A `<p>`
  has a blank line below it, so keep a note on its grade's line.

Some replies are reported, and a reported reply is reported on every run, until it's mended or
removed:
- A reply to a sheet is reported if a line with a colon is anywhere above one of its grades, unless
  that line is quoted, a grade line or part of a note. That includes your own `Harder ones:` after a
  blank line.
- If a reply's only plain text is an empty part, or a footer such as a mailing list adds, it's
  reported and its HTML isn't read.

You can lose progress:
- A mistyped failure, which is a grade under 3, can't be taken back. An old failure that's applied
  late still resets its card.
- If your device's date is days slow, failing several copies of a card in one sitting looks like
  failing it on several days, and each can lower its ease.
- A missing schedule.json starts every card again.
- A copied folder shares its deck's id, so one reply can grade both decks.

## What's proved
`stet prove` shows that these rules hold for every input. They rely on the jobs in the next section,
such as decoding the mail, which are only tested.

Reading a reply:
- No grade comes from a line that's quoted with `>`, or from below an "On … wrote:" that's all on
  one line. A flashcard's grade comes from the first line that isn't blank or quoted.
- If a reply to a flashcard has just a digit from 0 to 5 on its first line, and the rest is blank or
  quoted, that digit is read as the grade.
- A note comes only from its grade's line and those directly below, up to a blank or quoted line.
- If a reply to a sheet is understood, every grade line of its new text is read, and none is below a
  line with a colon, apart from quoted lines, grade lines and notes.
- A reply's text is looked for with its attached files removed, and all its other parts kept. Its
  HTML is read only if none of that text is plain.
- No step in reading HTML adds words for a tag or a comment, or unquotes a line of a `<blockquote>`.
- Each message is either accepted or reported, unless it's a flashcard, a sheet or a repeat. One
  that's marked as automatic is never accepted.
- A number grades only the card that was saved with that number on the sheet that it answers.

Scheduling:
- The schedule that a run saves is the one that it loaded, with each newly accepted reply applied
  once by SM-2's formulas. A card that no new reply grades keeps its progress.
- A card's ease is never under 1.3, and one day's failures lower it once at most.
- A new grade under 3 sets its card's repetitions to zero and its interval to one day.
- A reply whose Message-ID has been applied changes nothing.
- Applying replies can't overflow or panic.

Writing:
- With sheets off, the flashcards are for just the due cards that weren't last written that day.
  They're saved before the schedule that records them.
- A sheet is never empty, and its cards were due and within your limits when they were chosen.
- A sheet's numbers are saved before it goes to the outbox, and no run changes them.

## What's only tested
`stet test --scripts` tries these on examples and generated inputs:
- Reading the files: splitting an mbox, decoding mail, reading its headers, telling which parts are
  attached files, noticing joined messages, and reading cards.csv.
- Reading the text: cutting it into trimmed lines, turning a whole page of HTML into text, telling a
  grade line from other text, and reading numbers, "Grade:" and other scripts' digits.
- Every other sign that the new text has ended, such as a wrapped or foreign attribution, a copied
  header or a signature, and that the new text doesn't end too soon.
- That good replies are accepted, which ones are too doubtful, and what's printed.
- Finding today's date, collecting a run's replies, and their order within a day.
- That a run applies the replies before it chooses the day's cards, that it writes the day's sheet
  with the longest overdue cards first, and what the emails say.
- That the saved files are read back as they were written, that a second run finishes the work after
  a crash or a disk error, and that two runs at once take turns.

One test plays a learner for 120 days against a separate model, and another reads 100,000 replies.
All the test mail is hand-written or generated, and none came from a real mail program.
