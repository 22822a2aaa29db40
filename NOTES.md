# Notes

## Rules that must always hold
1. My grade comes only from my reply's own new text, and never from a quoted message or an attached
   file. A digit in a quoted line, or below an "On … wrote:" line, is never read as a grade. A
   quotation has to have some sign, and a line with a colon directly below a grade isn't one: it's a
   note, as README.md's limits say.
2. A card's ease never goes below 1.3.
3. A grade under 3 always sets the card's repetitions to zero and its interval to one day.
4. A reply whose Message-ID has been applied changes nothing, so running the tool twice on the same
   file gives the same schedule.
5. A reply changes only the cards that it grades.
6. A reply that can't be understood is reported and changes nothing. No grade is guessed.
7. A crash, or two runs at once, never loses my progress or a day's flashcards.
8. Nothing below the first blank or quoted line after my grade ever reaches a card's note.
9. The failures that count from one day lower a card's ease once at most, however they're split
   among runs, and even with a pass applied in between.
10. A number grades only the card that had that number on the sheet that I answered, even after I
    edit my list or the limits, or a run crashes.
11. No sheet exceeds the limits under which its cards were chosen.
12. A reply to a sheet is applied once, in full, or not at all, and never from quoted text.
13. A reply that has plain text is read from that alone, whatever its HTML says, even if the plain
    text is unclear, empty or only a footer.
14. No tag, comment, style or script ever gives a grade or reaches a note.

## Other rules
Reading a reply:
- The grade begins the first line of new text, after an optional "Grade:". It may be a digit of any
  script. `4.5`, `3-4`, `3 or 4` and `4/5` are all reported.
- Punctuation or a line break after the grade starts a note, which may have digits. A space is
  enough too, so `5 minutes and I still forgot` is a 5. So is an undated line such as
  `5 Jan, Ann wrote:` above a quotation with no `>` marks, if nothing was typed above it.
- A note is what follows the grade on its line, and the lines directly below, up to the first blank
  or quoted line, or the end of the new text. A line of only spaces or invisible characters is
  blank. Later new text is no part of the note, but a later line that's only a grade is reported.
- New text ends at an "On … wrote:" line even if that's quoted, wrapped, oddly spaced or has more
  text after it, so a grade typed at the bottom of such a reply is reported. It also ends at a
  copied From header, a rule of dashes or underscores, and a signature that begins with `--` or
  "Sent from my".
- A copied From header is a From line in a listed language, which may be wrapped or in capitals,
  with another field directly below it. If it takes several lines and has no address, it's a note
  when a grade line, an attribution or a quoted line comes in place of that field.
- In other words and languages, an attribution is a line that has a date and an `<address>`, or
  either and a final colon, or that ends with a colon just above lines quoted with `>`.
- A reply is reported if it has neither plain text nor HTML, has no Message-ID, is damaged, is
  automatic, or answers a flashcard for a later day than today. So is mail that answers no card in
  the deck.
- A part that has a file name or is marked as an attachment is an attached file. A reply is read as
  if that weren't there, along with any parts inside it. But a reply counts as damaged if those
  parts are, or if any are nested over 100 deep.
- A reported reply isn't remembered, so it's reported on each run until it's mended or removed.
- Only flashcards and sheets are passed over in silence. One whose Message-ID a mail service has
  replaced is known as automatic mail from "Flashcards" with a tag in its subject. A reply's sender
  isn't checked.
- A reply's card or sheet is found by In-Reply-To, then References, then the tag in the subject.

Reading a reply that has no plain text:
- Its HTML body is turned into text, which is read as a plain reply is. A body that pictures split
  into parts is read as one, with a line's end between them.
- `<br>` ends a line. The start and the end of a block, such as a `<div>`, a list item or a table
  row, each end a line that has text on it. A `<p>` also has a blank line above and below. A space
  separates a row's cells.
- An `<hr>` is a rule of dashes on a line of its own, so it ends the new text unless it's quoted.
- `<div><br></div>` is a blank line, and so is a line of only `&nbsp;`.
- Line breaks and runs of spaces in the source are one space, except inside `<pre>`. As in a
  browser, a line break straight after `<pre>` is dropped.
- Other tags add nothing, not even a space. Nor do pictures, a link's address, or a list's own
  bullets and numbers. References such as `&ntilde;` become their characters.
- Comments, titles, styles and scripts aren't text. Nor is what's inside `<svg>`, `<template>`,
  `<iframe>`, `<noframes>` or `<noembed>`. Styles aren't applied, so text that one hides is read.
- A `<blockquote>` is always a quotation, and each line inside it counts as quoted with `>`. One
  that isn't closed runs to the end.

Reading a reply to a sheet, whether sheets are on or off:
- A grade line is a line of new text that begins with a number and then a colon, or a full stop and
  a space. The grade follows on that line. The number may be in any script, and the colon may be
  full-width. A line that's only a number and a full stop is a grade line with no grade.
- The text from there to the next grade line counts as a reply to that card's flashcard of the
  sheet's day. Grades are applied and printed in the order typed. The totals count replies.
- A grade for a card that has left the deck is printed as not counted, and the rest are applied. It
  isn't counted later if the card comes back.
- The whole reply is reported if its new text doesn't begin with a grade line, a number is repeated
  or isn't on the sheet, a grade is missing or unclear, a note runs on to a line that begins with a
  digit or a number in round brackets, or this deck didn't write the sheet. The brackets may be
  full-width.
- It's also reported if, anywhere above a grade line of its new text, an unquoted line has a colon,
  ordinary or full-width, and is neither a grade line nor part of a note.
- It's also reported if its new text would end at lines that include a grade line, as it would at
  `2:` just above a quotation, or at `2: 4, in 1984` just above a line that ends with a colon. A
  line that begins with a time such as `8:00` doesn't count as a grade line there. Nor does one such
  as `5. jan. 2027 skrev Ann:`, which has a full stop, no clear grade, and a year or a time. Any
  four digits in a row pass for a year. A note that runs on to such an ending is reported if a line
  of that begins like `(2)`, and has no year or time.

Writing a sheet:
- Sheets start off. `vocab sheets` takes `--cards` from 1 to 500 with `--new` from 0 to that, or
  else `--off` alone. Anything else, even a repeated option, exits with 2 and changes nothing.
- Due cards that have been graded come first, earliest due day first. Never-graded cards fill the
  remaining room, up to the new limit. Ties go by the word list's order.
- A card that was already written today, on a sheet or alone, isn't written again, and isn't counted
  as waiting. Waiting cards are those that the limits left off.
- A day gets one sheet at most, whatever changes later, and never an empty one.
- A sheet's tag is like `vocab-2027-01-07-sheet-ID`, with the deck's id. If that id has been edited
  so that it can't go in a tag, a run that would write a sheet stops before anything changes.
- A sheet has instructions, the numbered fronts, a gap, and then each number with its front, back
  and note. None of its lines is a grade line.
- If a run stops after it has numbered a sheet, the next run that day writes that same sheet,
  perhaps for a second time, even if the list or the limits have changed or sheets are now off.

Scheduling:
- A new card is due at once, with an ease of 2.5. With sheets off, there's no daily limit on cards.
- A grade under 3 lowers the ease by SM-2's formula, unless the card's repetitions are already zero
  and it wasn't due on the day of the flashcard that the reply answers, or another failure from the
  same day has lowered it. Such a reply still resets the card, counts from its own day, may bring a
  note, and prints the same line.
- A failure that leaves the ease as it is, even because that's already 1.3, doesn't use up its day.
  Nor does one from a schedule.json that has no `lowered_on`, since its day isn't known.
- A second pass of the same review isn't counted. A grade of 3 or more counts only if the card was
  due on the day of the flashcard that it answers. A grade under 3 always counts.
- Intervals are 1 day, 6 days, and then the last interval times the ease from before the grade,
  rounded to the nearest day, with halves going up.
- Replies in one run are applied in the order of the days that they count from, and then of their
  Date headers, with undated ones last.
- An interval counts from the reply's date in the local time zone, but never from before its
  flashcard's day or after today. An undated reply counts from today. So a slow clock's replies each
  count from their flashcard's day, and aren't one sitting.
- A card keeps its latest note until a counted reply has another.
- With sheets off, a run's batch is today's due cards, less those that were already written today.
  An unanswered card stays due.

Cards and files:
- cards.csv needs the columns front and back. A blank side, an ASCII control character or a repeated
  front stops the run. Other control characters are replaced when they're printed.
- A card is known by its front, apart from spacing and how accents are encoded. Changing the front
  starts a new card. A card that's removed and put back keeps its progress.
- schedule.json counts as damaged if a card's repetitions or ease is over a million plus the number
  of replies applied, or its interval is over seven million times that. No run saves such numbers.
- After a crash, a flashcard may be written a second time, with the same name and Message-ID. If
  sheets are turned on first, its card may be on that day's sheet too.
- A file is an mbox if it begins with a "From " line and its name doesn't end in .eml. Any other
  file is one message.
- An mbox file is trusted to escape its "From " lines. An unescaped one with a header below it
  starts a new message, and `>From ` is taken for the learner's own "From ".
- Every message in a file counts, even a draft or one that's marked as deleted.
- A message that has another joined to it, as after `cat *.eml`, is reported, and neither is
  applied. The other is known by an unquoted Message-ID field. If the first refers to that id, it's
  taken for a quotation.
- That field may begin in the middle of a line, even a quoted one, if the first message has no final
  line break. Then the lines below it, up to a blank one, have to be unquoted and include a Subject,
  In-Reply-To or References field. In HTML, a field with markup in its value isn't a joined message.
- A file in a deck's folder can't be a link to a place outside it.
- A mailbox file is read into memory whole, and is never changed.
