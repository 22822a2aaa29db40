# vocab

Spaced repetition by email. Each morning `vocab` writes the flashcards that are due as email
messages. You reply to each with a grade from 0 to 5, save the replies to a mailbox file, and run it
again to reschedule the cards with SM-2. Or get one numbered sheet a day, and answer it with one
reply. It only reads and writes files, and sends nothing itself.

## Running it
`stet build` writes the program to tmp/main. Put it on your PATH as `vocab`.

    vocab init spanish --to ann@example.org
    echo 'perro,dog' >> spanish/cards.csv
    vocab run spanish

That leaves one .eml file for each due card in spanish/outbox. Send them however you like, such as:

    for mail in spanish/outbox/*.eml; do sendmail -i -t < "$mail" && rm "$mail"; done

Reply with the grade first, above the quoted message, and put any note on the grade's line: `4`, or
`2, mixed it up with pero`. The note comes back with the card. Save your replies as an mbox file or
as .eml files, and then:

    vocab run spanish replies.mbox
    vocab list spanish

`run` applies the new replies, reports those that it couldn't understand, and writes any due cards
that it hasn't written today. It exits with 0, with 1 if it skipped a message but did the rest, and
with 2 if it had to stop. `--today 2027-01-31` acts as if it were that day. Replies go to your own
address, unless you give `init` another with `--from`.

A reply that has no plain text is read from its HTML, by the same rules. An attached file is never
read, and nor is any part inside one.

cards.csv is yours to edit. Your addresses and limits are in settings.json, and your progress in
schedule.json.

## One sheet a day
    vocab sheets spanish --cards 30 --new 10

From then on, `run` writes one email a day in place of flashcards. It has up to 30 numbered cards:
those that are due for review, longest overdue first, and then up to 10 new ones if there's room.
`--cards` may be 1 to 500, and `--new` 0 to that. Reply with a line for each card that you grade:

    1: 4
    3: 2, not pero

`3:2` and `3. 2` work too. Cards that you skip stay due, and you may reply more than once. If a
number or a grade is wrong, the whole reply is reported and none of it is applied.

`vocab sheets spanish --off` goes back to flashcards, and replies to both kinds always work. Keep
sheets.json, which says which card had each number on each day.

## Limits
- A note ends at the first blank or quoted line after the grade, so a note after a blank line is
  dropped. A signature with no blank line above it may join the note.
- A sitting is known by its replies' dates. If your device's date is days slow, failing several
  copies of a card looks like failing it on several days, and each can lower its ease.
- A space is enough between a grade and a note, so `5 minutes and I still forgot` is a 5.
- In a reply to a sheet, a line such as `2 3` or `(2) 3` that lacks its colon is reported only if
  it's the first line, or is directly below a grade or its note. After a blank line it passes for a
  signature, and its card stays due.
- Grades below a line that ends the new text aren't read, and their cards stay due. That may be a
  rule of dashes, or a line of a note that ends with a colon, and has a date or is just above a
  quotation. It may also be an unclear line such as `2. no idea since 2026:`, whose full stop and
  year make it look like `5. jan. 2027 skrev Ann:`.
- Not every way to introduce a quotation is known. So a reply to a sheet is reported if a line with
  a colon is anywhere above one of its grades, unless that line is quoted, a grade line or part of a
  note. That includes your own `Harder ones:` after a blank line. An old grade can still be read if
  its quotation has no `>` marks, and the unknown wording above it has no colon, or is directly
  below a grade or its note, where it passes for more of the note.
- In an HTML reply, a `<blockquote>` counts as quoted, even if your webmail uses one to indent. Any
  other quotation has to be marked as in plain text, such as by an "On … wrote:" line. An `<hr>`
  counts as a rule of dashes.
- An empty plain part counts as plain text, and so does a plain footer such as a mailing list adds.
  If that's all the plain text that a reply has, it's reported on every run, and its HTML isn't
  read.
- A `<p>` has a blank line below it, so if your webmail makes one of each line, keep a note on its
  grade's line.
- Every message in a file counts, even a draft or one that's marked as deleted. Thunderbird keeps
  deleted messages in a folder's file until you compact it, so do that first.
- An mbox file has to escape its "From " lines. If your mail program doesn't, a message that's
  copied into a reply can be read as a reply of its own, and its old grade applied. A quoted
  `>From ` line can also end up in a note. Saving replies as .eml files avoids both.

## What's proved
Reading a reply's text:
- A flashcard's grade comes from the first line that isn't blank or quoted with `>`, and never from
  below an "On … wrote:" line, even one that's quoted, oddly spaced or has more text after it. If
  that first line begins with an ASCII digit, that's the grade. Reading "Grade:" and other scripts'
  digits is only tested.
- A note is made from just what follows the grade on its line, and the lines directly below, up to
  the first blank or quoted line, or the end of the new text. Joining their words is only tested.
- In a reply to a flashcard, a digit from 0 to 5 alone on the first line, with no other new text, is
  always read as that grade. That the email around it is accepted is only tested.
- In a reply to a sheet, each number gets the grade on its own line, which is never quoted with `>`
  or below an "On … wrote:" line. Its note comes only from that line and those directly below it.
  If the reply is understood, no grade line of its new text is left out. Telling a grade line from
  other text, and reading its number, are only tested.
- A reply to a sheet is refused if a grade line of its new text is below an unquoted line that has a
  colon, and is neither a grade line nor part of a note. Here too, telling a grade line from other
  text is only tested.

Those proofs know two signs of a quotation: a `>`, which may be indented with spaces or tabs, and an
"On … wrote:" that's all on one line. Other signs are only tested. So are trimming lines, and that
the new text doesn't end too soon.

Reading HTML:
- HTML is turned into text only if the reply has no plain text part. The rules above then apply to
  that text. That a reply with both is read from its plain parts alone is only tested.
- A tag or a comment adds no words, and nothing inside a title, a style or a script is added. An
  `<hr>` adds a line of dashes. Each line inside a `<blockquote>` is blank or quoted with `>`, up to
  its end tag. That's proved for handling one tag or piece of text at a time. Splitting the HTML
  into those, putting the whole text together, and where its lines end are only tested.

Sorting the mail:
- A reply's text is looked for only after its attached files have been removed, at every depth.
  Telling which parts are files, and that the others are all kept, are only tested.
- A file whose name ends in .eml is never split, and gives at most one reply.
- A message is passed over just if it has a flashcard's or a sheet's Message-ID, or is automatic and
  has the sender name and subject of one. Any other automatic mail, such as an out-of-office reply,
  is refused.
- A message that isn't passed over or already applied is either accepted or reported, never both.
  It's accepted just if it could be read, it fits the deck, the day of what it answers has come, and
  no other message is joined to it. It keeps its own grades, notes and Message-ID.
- A reply to a flashcard fits if its card is in the deck. A reply to a sheet fits if this deck saved
  that day's sheet, and each number is on it and isn't repeated. Each grade then goes to the card
  that was saved with its number, and counts just if that card is still in the deck.

Those proofs don't cover splitting an mbox file, noticing joined messages or decoding the mail. Nor
do they cover reading its headers: its Message-ID, date, sender and subject, what it answers, and
whether it's automatic.

Scheduling:
- The schedule that a run saves is the one that it loaded, with each newly accepted reply applied
  once, to all of its own cards, by SM-2's formulas. A card that no new reply grades keeps its
  progress.
- A run applies its replies in the order of the days that they count from. Collecting them from the
  files, and their order within a day, are only tested.
- A card's ease is never under 1.3.
- A new reply with a grade under 3 sets its card's repetitions to zero and its interval to one day,
  and only a later reply to that card changes them. A pass counts just if the card was due on the
  day of the flashcard that it answers.
- A grade under 3 lowers the ease as SM-2 does, unless the card's repetitions are already zero and
  it wasn't due on the day of the flashcard that the reply answers, or another failure from the same
  day has lowered it.
- The failures that count from one day lower a card's ease once at most, whatever replies are
  applied between them. The schedule that a run saves has every such day. Reading those back in a
  later run is only tested.
- A reply whose Message-ID has been applied changes nothing, and applying the same replies twice
  leaves the schedule as applying them once does.
- An interval counts from the reply's local date, but never from before its flashcard's day or after
  today. An undated reply counts from today. Finding the time zone and today's date is only tested.
- The due day that's printed is the first day on which the card is due. With sheets off, a run's
  batch has just the due cards that weren't last written on that day. So going back to a day with
  `--today` writes its cards again. The emails' contents, and the words around the printed day, are
  only tested.
- Applying replies can't overflow or panic, for any schedule that passes the check on reading, and
  its numbers stay within that check's limits.

Writing a sheet:
- A sheet is never empty, and never exceeds the two limits under which its cards were chosen.
- The cards that are chosen are in the deck, are due, and weren't last written that day. Graded ones
  come first, and a card is left off only once a limit is reached. That the longest overdue come
  first, which cards are left off, and the count of those waiting are only tested.
- No sheet is written for a day that the schedule has one for.
- A sheet goes to the outbox only after its numbers have been saved, and no run changes or drops
  the numbers of a saved sheet. That the email shows those numbers is only tested.

It's only tested that a run writes the day's sheet at all, and that it applies your replies before
it chooses the day's cards, for flashcards or for a sheet.

Saving:
- `run` and `sheets` take the folder's lock before they load, and `init` before it saves. A run
  saves the schedule only after its flashcards have been saved, and marks a sheet as written only
  after it has been saved. Holding the lock, and what the disk then holds, are only tested.

## What's only tested
REVIEWS.md lists known gaps in some of these.
- That good replies are accepted, which ones are too doubtful, and that problems are printed.
- What else ends the new text: a wrapped "On … wrote:" line, other wordings and languages, copied
  From headers, rules of dashes, and marked signatures.
- Noticing a message that's joined to another, even with no line break between them.
- Finding a reply's HTML body, and telling which parts are attached files.
- Reading CSV and mbox files, writing the emails, and keeping the schedule between runs. One test
  plays a learner for 120 days against a separate model, and another reads 100,000 replies.
- That none of a sheet's lines is a grade line, that grades are printed in the order typed, and that
  a reply isn't cut short at a grade line that looks like an attribution. One test grades ten sheets
  of 500 cards.
- That a second `run`, `init` or `sheets` finishes the work after a crash, a power cut or a disk
  error, and that two at once take turns. A sheet keeps its numbers even if the list and the limits
  are edited in between.

## What's checked as it runs
Saved files are checked as they're read. One that's malformed, or has a number that's out of range,
stops the run before anything changes. Damage that leaves a plausible value can't be noticed.
