# Notes

## Open questions
1. **Does a grade under 3 lower the ease?** Descriptions of SM-2 differ. Here it does: the ease
   formula is applied to every grade that counts.
2. **Should a second pass of the same review count?** An unanswered card is written again each
   morning, so five passes in one sitting could put a word away for months. Here a grade of 3 or
   more counts only if the card was due on the day of the flashcard that it answers. A grade under
   3 always counts.
3. **Which day is "the next batch" for?** Here it's today's due cards, less those that were already
   written today. Tomorrow's are written by tomorrow's run.

## Rules that must always hold
1. My grade comes only from my reply's own new text. A digit in a quoted line, or below an
   "On … wrote:" line, is never read as a grade.
2. A card's ease never goes below 1.3.
3. A grade under 3 always sets the card's repetitions to zero and its interval to one day.
4. A reply whose Message-ID has been applied changes nothing, so running the tool twice on the same
   file gives the same schedule.
5. A reply changes only the card that it answers.
6. A reply that can't be understood is reported and changes nothing. No grade is guessed.
7. A crash, or two runs at once, never loses my progress or a day's flashcards.
