#!/bin/sh
# Runs the built program on 5,000 cards in ten sheets of 500, and on 200 replies that each grade a
# whole sheet from the bottom up.
set -eu

"$PROGRAM" init deck --to ann@example.org
awk 'BEGIN { for (n = 1; n <= 5000; n++) print "word " n ",meaning" }' >> deck/cards.csv
"$PROGRAM" sheets deck --cards 500 --new 500

# Each day's sheet has the top of the list, which is then moved to the bottom.
for day in 10 11 12 13 14 15 16 17 18 19; do
  "$PROGRAM" run deck --today "2027-01-$day" > out
  grep -F "Wrote a sheet for 2027-01-$day: 0 to review, 500 new, 4500 waiting." out
  { sed '2,501d' deck/cards.csv; sed -n '2,501p' deck/cards.csv; } > rotated.csv
  mv rotated.csv deck/cards.csv
done

ls deck/outbox | sed 's/\.eml$//' | awk '{
  for (n = 0; n < 20; n++) {
    print "From ann\nMessage-ID: <" NR "." n "@example.org>\nIn-Reply-To: <" $0 "@example.org>\n"
    for (number = 500; number > 0; number--) print number ": 4, for word " (NR - 1) * 500 + number
    print "\nOn Thursday, Ann wrote:"
    for (number = 1; number <= 500; number++) print number ": 0"
    print ""
  }
}' > replies.mbox

"$PROGRAM" run deck replies.mbox --today 2027-01-20 > out
grep -F 'Replies: 200 new, 0 seen before, 0 not understood.' out
[ "$(grep -c ': grade 4, ' out)" -eq 100000 ]

# Every card has the note that was meant for it.
[ "$("$PROGRAM" list deck | awk '$2 == $NF' | wc -l)" -eq 5000 ]

cp deck/schedule.json once.json
"$PROGRAM" run deck replies.mbox --today 2027-01-20 > out
grep -F 'Replies: 0 new, 200 seen before, 0 not understood.' out
cmp once.json deck/schedule.json

"$PROGRAM" run deck --today 2027-01-21 > out
grep -F 'Wrote a sheet for 2027-01-21: 500 to review, 0 new, 4500 waiting.' out
