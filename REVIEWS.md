# Reviews

The seven numbered bugs below have been fixed, and `(2) 3` directly below a grade is now reported.
The reviews are left as they were written.

## 2027-01-07, after HTML replies (a7266b6)
I ran the built program on about 140 hand-written replies: the quotation styles of several webmails,
odd HTML, charsets, and nested or attached parts. None came from a real mail program. These gave no
trouble: 200,000 replies of random markup, 100,000 HTML replies to a sheet (1.3 s), a 20 MB reply,
1,800 odd cards answered by subject alone, control characters in notes, saved files cut short, a deck
reached through a link or inside another, piping the program into itself, and 40 runs at once.

The inputs below are bodies of a reply, saved as in.eml, to the sheet or to perro's flashcard of a
deck of perro (1) and gato (2). The command is `vocab run d in.eml --today 2027-01-07`. A body is
text/html unless it says otherwise.

### Bugs, worst first
1. **An old grade is read from a message that's quoted in HTML with no `<blockquote>`.** Each of these
   answers the sheet, by way of a reply to an earlier reply:

       <p>2: 5</p><p>From: Ann</p><p>Sent: Thursday</p><p>1: 0</p>

       <p>2: 5</p><p>On Thu, Jan 7, 2027 at 8:00 AM Ann</p><p>wrote:</p><p>1: 0</p>

       <div>2: 5</div><hr><div>Lähettäjä: Ann<br>Lähetetty: torstai 7. tammikuuta 2027 8.00</div>
       <div>1: 0</div>

   - Right: only gato is graded, or the reply is reported. SPEC.md rules out grades from quoted
     messages, and NOTES.md ends the new text at a copied From header or a wrapped attribution. The
     third is Outlook's layout, and is read rightly in its plain form, with a rule of underscores.
     README.md warns that an `<hr>` marks no quotation, but the learner can't change that layout.
   - Did: also `perro: grade 0`, with exit 0. Outlook's layout in Traditional Chinese does the same.
     In the third, the header becomes gato's note. In a reply to a flashcard, `<div>4</div>` above
     such a header saves the header and `Question: perro` as the note.
2. **An attachment's plain text is read, if the attachment has parts.** The reply is multipart/mixed,
   with a text/plain part `1: 4`, and then this part:

       Content-Type: multipart/alternative; boundary=c
       Content-Disposition: attachment; filename=old.mht

       --c
       Content-Type: text/plain

       2: 0
       --c
       Content-Type: text/html

       2: 0
       --c--

   - Right: only perro is graded. README.md says that an attached file is never read.
   - Did: also `gato: grade 0`, with exit 0. In a reply to a flashcard with an HTML body of `4`, such
     an attachment holding `0` gives grade 0 if it comes first. If it comes last, the reply is
     reported as having no plain text, though the ticket says to read its HTML.
3. **A joined reply is lost in silence if the file before it has no final line break.** Join two
   replies as `cat` does. The first ends `<blockquote>q</blockquote>`, with no line break, and grades
   perro 4. The second has Message-ID as its first header, and grades gato 0 on its flashcard.
   - Right: it's reported and neither is applied, as NOTES.md says, and as happens with the break.
   - Did: `perro: grade 4` and exit 0, with no word of gato.
4. **A good HTML reply is refused as joined if it quotes the flashcard's Message-ID as a link.** ID is
   the id in its In-Reply-To:

       <div>4</div><blockquote><pre>
       Message-ID: <a href="mailto:ID">&lt;ID&gt;</a>
       </pre></blockquote>

   - Right: grade 4, as in plain text. By NOTES.md, a quoted field, or an id that the reply refers
     to, isn't a joined message.
   - Did: "another message is joined to it", with exit 1, so the grade can't be applied. The same
     happens with `Message-ID: <b>&lt;ID&gt;</b>` and `Message-ID:&nbsp;&lt;ID&gt;`.

### For the owner to decide
I saw each of these. README.md or NOTES.md gives most of them as rules or limits.

A grade that wasn't meant is applied, with exit 0:
- Text that a style hides is read: `<div style="display:none">5</div><div>I forgot</div>` is a 5.
- `5 minutes and I still forgot` is a 5. So is an unmarked quotation under `5 Jan, Ann wrote:`.
- A message that's marked as deleted counts. So does one that's copied into a reply, in an mbox that
  doesn't escape "From " lines.
- A note that the mail program wraps can grade another card on the sheet, even with format=flowed. If
  `1: 4, … on the sheet as 2. 3 times now` is wrapped before the `2.`, gato gets a 3.
- A deck that's started by copying another's folder shares its id. A reply of `1: 5` to the Spanish
  sheet then grades `chien` too, if the French deck is given the same mailbox. Nothing warns of that.
- With a slow clock, failing three copies of a card in one sitting takes its ease from 2.50 to 1.30.

Just part of a reply to a sheet is applied, with exit 0, and the other cards stay due:
- Grade lines are dropped if they're indented with `<blockquote>`, are below `---`, are in an HTML
  part that follows a plain part and a picture, or are in an `<ol>` below a `<p>`. So is `2 3` after
  a blank line.
- In `<div style="white-space:pre-wrap">`, the lines `1: 4, easy` and `2: 3` become one, so `2: 3`
  goes into perro's note.
- A file that's cut off after `<div>1: 4</div><di`, as when it's still being saved, is applied. The
  whole file then counts as seen before, so its other grades never are.

Notes, and replies that can't be applied:
- `<p>4</p><p>easy</p>` loses its note. A signature directly below the grade becomes the note, and so
  does a copied header's "Sent:" line if that comes before its "From:" line.
- An HTML reply with an empty plain part, or with a plain footer, is reported on every run. With a
  footer, the reason given is that "it has no plain text", though having some is why it's refused.

### What's called proved
In a scratch copy I made these seven slips at once, and all 142 claims were still proved. README.md
now says that each of these jobs is only tested.
- HTML parts that follow a plain part are read along with it.
- The loop over the HTML's tokens adds the text of comments.
- Every reply is refused as damaged, even a lone `4`.
- The new text ends at any line that begins `7: `.
- A sheet is ordered by each card's last review, and not by its due day.
- A run chooses the day's cards before it applies the replies.
- A run doesn't write the day's sheet.

## 2027-01-07, second review: plain text, several runs, and the files (5313fb8)
The code is as it was, so the bugs above are still open. I ran the built program on about 100
hand-written plain replies and mailboxes, none from a real mail program. These gave no trouble:
1,500 generated word lists, odd addresses, 5,000-character cards, nine charsets, time zones, the
years 0 and 9999, links in a deck's folder, and 161 runs that were killed and run again. So did 300
random histories that were cut into four runs in date order, which each matched a single run. A
4.5 GB mbox, 30,000 flashcards, and ten years of 500-card sheets each took under 4 s.

Bugs 1 and 3 use the deck and the command of the review above, with a text/plain reply to the sheet.

### Bugs, worst first
1. **An old grade is read below a copied From header in plain text,** if the header is wrapped, is in
   capitals, or is in an unlisted language with no rule above it. The reply answers an earlier reply:

       2: 5

       From: Ann Lee
       <ann@example.org>
       Sent: Thursday, January 7, 2027 8:00 AM

       1: 0

   - Right: only gato is graded, as it is when the address is on the From line. SPEC.md rules out
     grades from quoted messages, and NOTES.md ends the new text at a copied From header.
   - Did: also `perro: grade 0`, with exit 0. The same happens if the header is `FROM: Ann` and
     `SENT: Thursday`, or is in Turkish (`Kimden:`, `Gönderildi:`) or Traditional Chinese (`寄件者:`,
     `寄件日期:`). In a reply to a flashcard, such a header directly below `4` becomes the note. So
     bug 1 of the first review isn't only a matter of HTML.
2. **One sitting lowers a card's ease twice, if some of its replies come in a later run.** That happens
   with a mailbox on each of two devices. Run a deck of just perro on January 6, 7, 8 and 9, and
   reply `2` to each of the four flashcards:

   | File        | Flashcard of | Reply sent |
   |-------------|--------------|------------|
   | phone.mbox  | January 6    | January 7  |
   | phone.mbox  | January 8    | January 9  |
   | laptop.mbox | January 7    | January 7  |
   | laptop.mbox | January 9    | January 9  |

   Then run `vocab run d phone.mbox --today 2027-01-09`, and the same with laptop.mbox.
   - Right: an ease of 1.86, as when one run is given all four. There were two sittings, and by rule 9
     of NOTES.md each lowers the ease once at most.
   - Did: 1.54, which is three drops, with exit 0. Three replies are enough to show it. Fail the
     January 6 copy on the 7th, and reply `4` to the January 8 copy on the 8th. In a later run, add a
     `2` to the January 7 copy that was sent on the 7th. The ease is 1.86, and in one run it's 2.18.
3. **Part of a reply to a sheet is applied in silence, if an unclear grade line has a full stop and
   ends with a colon above a quotation.** Add casa (3) to the deck before the sheet is written:

       1. 4
       2. 3 or 4, not sure of this:
       > (2) gato = cat
       3. 5

   - Right: it's reported and none of it is applied, by rule 12 of NOTES.md. NOTES.md also reports a
     reply whose new text would end at a grade line that isn't a date or a time. It is reported with
     `2:` for `2.`, with no final colon, or with a clear grade.
   - Did: `perro: grade 4` and exit 0, with no word of gato or casa. The reply is remembered as
     applied. The same happens with `2. no idea:` and `2. 7, see:`.

### For the owner to decide
I saw each of these, and the first review doesn't list them. Each exits with 0.

Progress is lost or wrong:
- An old grade under 3 that's applied late wipes out all that came after it. A card with five passes
  and an interval of 131 days went back to one day and got its old note back, from a `2` that was ten
  weeks old. SPEC.md asks for the reset, but the first run that reads old HTML replies may do this to
  many cards, and nothing warns of it.
- A mistyped failure can't be corrected. After `1`, a second reply of `4, typo` isn't counted.
- If a deck is restored from yesterday's backup, today's sheet is numbered again under the same tag.
  With the list in another order, a reply to the first sheet then graded the wrong card.
- A missing schedule.json starts every card again with no warning.
- A Date with no zone, or with one such as `IST`, makes a reply count from the day of the run.

Mail that isn't a grade gives one:
- A flashcard that's forwarded to a friend with `2 words I keep mixing up, any tips?` is a 2, if it's
  in the mailbox. An answer from another sender, `1 tip: think of a pear`, is a 1.
- `2 weeks away, back soon` is a 2, if it's marked only by `X-Autoreply` and `Precedence`. README.md
  says that out-of-office replies are refused.
- Typing the answer first, as `2 dogs` and then `Grade 5, easy`, is a 2.
- On a sheet, an unmarked quotation below `Ann wrote:` is read. So is a signature's `3. 2 Hill Road`.

Grades are dropped:
- The sheet shows its numbers as `(2)`. Below `1: 4`, a line of `(2) 3` goes into the first card's
  note, as does `*2: 0*`. So does the rest of `1: 4, easy; 2: 0; 3: 5`.
- Grades are dropped below a note's line such as `On the test I wrote: pero`, or below the two lines
  `De: of, from` and `A: to`.
- After `cat`, a reply is lost if the one before it in the file is a follow-up to it.
- Of two messages with one Message-ID, such as a draft and what was sent, the earlier is applied and
  the later is counted as seen before.
- Trying tomorrow with `--today` uses up its sheet. If that email is deleted, no run writes it again.
