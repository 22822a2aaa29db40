# Notes

## Rules that must always hold
1. My grade comes only from my reply's own new text. It never comes from a quoted line, from below
   an "On … wrote:" line, or from an attached file. README.md's limits say which quotations can't be
   told from new text.
2. Nothing below the first blank or quoted line after my grade ever reaches a card's note.
3. No tag, comment, style or script ever gives a grade or reaches a note.
4. A reply that has plain text is read from that alone, whatever its HTML says.
5. A reply is applied in full or not at all. One that can't be understood is reported and changes
   nothing. No grade is guessed.
6. A reply whose Message-ID has been applied changes nothing, so running the tool twice on the same
   file gives the same schedule.
7. A reply changes only the cards that it grades. A number grades only the card that had that number
   on the sheet that I answered, even after I edit my list or the limits, or a run crashes.
8. A card's ease never goes below 1.3.
9. A grade under 3 always sets the card's repetitions to zero and its interval to one day.
10. The failures that count from one day lower a card's ease once at most, however they're split
    among runs, and even with a pass applied in between.
11. No sheet exceeds the limits under which its cards were chosen.
12. A crash, or two runs at once, never loses my progress or a day's flashcards.

## Other rules
Sorting the mail:
- A file is an mbox if it begins with a "From " line and its name doesn't end in .eml. Any other
  file is one message. It's read into memory whole, and is never changed.
- In an mbox, a "From " line starts a new message only if a header field is below it.
- A reply's card or sheet is found by In-Reply-To, then References, then the tag in the subject. Its
  sender isn't checked.
- A flashcard or a sheet whose Message-ID a mail service has replaced is still passed over. It's
  known as automatic mail from "Flashcards" with a tag in its subject.
- A reply is reported if it has neither plain text nor HTML, has no Message-ID, or is damaged. So is
  one that answers an email for a later day than today, a card that isn't in the deck, or a sheet
  that this deck didn't write.
- A part that has a file name or is marked as an attachment is an attached file, along with any
  parts inside it. A reply counts as damaged if those parts are, or if any are nested over 100 deep.
- A message that has another joined to it, as after `cat *.eml`, is reported, and neither is
  applied. The other is known by a Message-ID field that begins a line, with an id that the first
  doesn't refer to. In HTML, a field with markup in its value doesn't count. The field may also
  begin in the middle of a line, even a quoted one, if the lines below it, up to a blank one, are
  unquoted and include a Subject, In-Reply-To or References field.

Where the new text ends:
- It ends at an attribution, a copied From header, a rule of dashes or underscores, or a signature
  that begins with `--` or "Sent from my".
- "On … wrote:" is an attribution even if it's quoted, wrapped, oddly spaced or has more text after
  it. In other words and languages, an attribution is a line that has a date and an `<address>`, or
  either and a final colon, or that ends with a colon just above lines quoted with `>`. A date is a
  time or a year, and any four digits in a row pass for a year.
- A copied From header is a From line in a listed language, which may be wrapped or in capitals,
  with another field directly below it. If it takes several lines and has no address, it's a note
  when a grade line, an attribution or a quoted line comes in place of that field.

Reading a grade:
- A grade may follow "Grade:". A grade or a sheet's number may be in any script, and a colon or a
  bracket that marks a number may be full-width.
- `4.5`, `3-4`, `3 or 4` and `4/5` are all reported, and so is a later line that's only a grade.
  Punctuation or a line break after the grade starts a note, which may have digits.
- An undated line such as `5 Jan, Ann wrote:` is a 5 if nothing was typed above it, and the
  quotation below it has no `>` marks.
- A line of only spaces or invisible characters is blank.

Turning HTML into text:
- A body that pictures split into parts is read as one, with a line's end between them.
- `<br>` ends a line. The start and the end of a block, such as a `<div>`, a list item or a table
  row, each end a line that has text on it. A space separates a row's cells.
- `<div><br></div>` is a blank line, and so is a line of only `&nbsp;`. A `<p>` has a blank line
  above it too.
- Line breaks and runs of spaces in the source are one space, except inside `<pre>`. As in a
  browser, a line break straight after `<pre>` is dropped.
- Other tags add nothing, not even a space. Nor do pictures, a link's address, or a list's own
  bullets and numbers. References such as `&ntilde;` become their characters.
- What's inside `<title>`, `<svg>`, `<template>`, `<iframe>`, `<noframes>` or `<noembed>` isn't
  text.
- A `<blockquote>` that isn't closed runs to the end.

Reading a reply to a sheet:
- A grade line is a line of new text that begins with a number and then a colon, or a full stop and
  a space or the line's end. The text from there to the next grade line counts as a reply to that
  card's flashcard of the sheet's day, but its grade has to be on that line.
- Grades are applied and printed in the order typed. The totals count replies.
- A grade for a card that has left the deck is printed as not counted, and the rest are applied. It
  isn't counted later if the card comes back.
- The reply is reported if its new text doesn't begin with a grade line, a number is repeated, or a
  note runs on to a line that begins with a digit or a number in round brackets.
- It's also reported if its new text would end at lines that include a grade line, as it would at
  `2:` just above a quotation, or at `2: 4, in 1984` just above a line that ends with a colon. A
  line that begins with a time such as `8:00` doesn't count as a grade line there, and nor does one
  with a full stop, no clear grade and a date. A note that runs on to such an ending is reported if
  a line of that begins like `(2)`, and has no date.

Writing a sheet:
- `vocab sheets` takes `--cards` with `--new`, or else `--off` alone. Anything else, even a repeated
  option, exits with 2 and changes nothing.
- New cards, and cards that are equally overdue, go in the word list's order.
- Waiting cards are those that the limits left off. A card that was already written today, on a
  sheet or alone, isn't written again, and isn't counted as waiting.
- A day gets one sheet at most, whatever changes later. If a run stops after it has numbered a
  sheet, the next run that day writes that same sheet, perhaps for a second time, even if the list
  or the limits have changed or sheets are now off.
- A sheet's tag is like `vocab-2027-01-07-sheet-ID`, with the deck's id. If that id has been edited
  so that it can't go in a tag, a run that would write a sheet stops before anything changes.
- A sheet has instructions, the numbered fronts, a gap, and then each number with its front, back
  and note. None of its lines is a grade line.

Scheduling:
- A new card is due at once, with an ease of 2.5, and a card stays due until it's graded.
- Intervals are 1 day, 6 days, and then the last interval times the ease from before the grade,
  rounded to the nearest day, with halves going up.
- A reply counts from its date in the local time zone, but never from before the day of what it
  answers, or after today. An undated reply counts from today. A run applies its replies in the
  order of those days, and then of their Date headers, with undated ones last.
- A grade of 3 or more counts only if the card was due on the day of what the reply answers.
- A grade under 3 doesn't lower the ease if the card's repetitions are already zero and it wasn't
  due on the day of what the reply answers.
- A failure that leaves the ease as it is, even because that's already 1.3, doesn't use up its day
  under rule 10. Nor does one from a schedule.json that has no `lowered_on`, since its day isn't
  known.
- A card keeps its latest note until a counted reply has another.

Cards and files:
- cards.csv needs the columns front and back. A blank side, an ASCII control character or a repeated
  front stops the run. Other control characters are replaced when they're printed.
- A card is known by its front, apart from spacing and how accents are encoded. Changing the front
  starts a new card. A card that's removed and put back keeps its progress.
- schedule.json counts as damaged if a card's repetitions or ease is over a million plus the number
  of replies applied, or its interval is over seven million times that. No run saves such numbers.
- After a crash, a flashcard may be written a second time, with the same name and Message-ID. If
  sheets are turned on first, its card may be on that day's sheet too.
- A file in a deck's folder can't be a link to a place outside it.
