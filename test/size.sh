#!/bin/sh
# Runs the built program on 5,000 cards and 100,000 replies, and on a reply with very long lines.
set -eu

"$PROGRAM" init deck --to ann@example.org
awk 'BEGIN { for (n = 0; n < 5000; n++) print "word " n ",meaning" }' >> deck/cards.csv
"$PROGRAM" run deck --today 2027-01-07
ls deck/outbox | sed 's/\.eml$//' > tags
[ "$(wc -l < tags)" -eq 5000 ]

awk '{
  for (n = 0; n < 20; n++) {
    print "From ann\nMessage-ID: <" NR "." n "@example.org>\nIn-Reply-To: <" $0 "@example.org>"
    print "\n" n % 6 " a note\n\nOn Thursday, Ann wrote:"
    for (line = 0; line < 20; line++) print "> 5 is quoted"
    print ""
  }
}' tags > replies.mbox

"$PROGRAM" run deck replies.mbox --today 2027-01-08 > out
grep -F 'Replies: 100000 new, 0 seen before, 0 not understood.' out
cp deck/schedule.json once.json
"$PROGRAM" run deck replies.mbox --today 2027-01-08 > out
grep -F 'Replies: 0 new, 100000 seen before, 0 not understood.' out
cmp once.json deck/schedule.json

awk 'NR == 1 {
  print "Message-ID: <long@example.org>\nIn-Reply-To: <" $0 "@example.org>\n"
  printf "2"
  for (n = 0; n < 500000; n++) printf " word"
  for (n = 0; n < 500000; n++) printf "\nOn 2027 and on"
  print ""
}' tags > long.eml
"$PROGRAM" run deck long.eml --today 2027-01-08 > out
grep -F 'Replies: 1 new' out
