#!/bin/sh
# Runs the built program on three kinds of very large reply.
set -eu

"$PROGRAM" init deck --to ann@example.org
echo 'perro,dog' >> deck/cards.csv
"$PROGRAM" sheets deck --cards 1 --new 1
"$PROGRAM" run deck --today 2027-01-07
answers="In-Reply-To: <$(basename deck/outbox/*.eml .eml)@example.org>"

# The longest copied headers.
awk -v answers="$answers" 'BEGIN {
  print "Message-ID: <wrapped@example.org>\n" answers "\n\n1: 2\n"
  for (n = 0; n < 200000; n++) print "From: my textbook\nchapter two\n"
  print "From: Ann"
  for (n = 0; n < 500000; n++) print "Lee"
  print "Sent: Thursday\n\n1: 0"
}' > wrapped.eml
"$PROGRAM" run deck wrapped.eml --today 2027-01-07 | grep -F 'perro: grade 2'

# A million quoted Message-IDs, with and without a message joined on.
awk -v answers="$answers" 'BEGIN {
  print "Message-ID: <ids@example.org>\n" answers "\n\n1: 1\n"
  for (n = 0; n < 500000; n++) print "> Message-ID: <" n "@example.org>"
  for (n = 0; n < 500000; n++) printf "> Message-ID: <%d@example.org> ", n
  printf "and so on"
}' > ids.eml
cat ids.eml wrapped.eml > joined.eml
"$PROGRAM" run deck joined.eml --today 2027-01-07 2>&1 | grep -F 'another message is joined to it'
"$PROGRAM" run deck ids.eml --today 2027-01-07 | grep -F 'perro: grade 1'

# Thousands of attached files.
awk -v answers="$answers" 'BEGIN {
  print "Message-ID: <files@example.org>\n" answers "\nContent-Type: multipart/mixed; boundary=b\n"
  for (n = 0; n < 4990; n++) {
    print "--b\nContent-Type: multipart/related; boundary=c; name=old.mht\n\n--c\n\n1: 5\n--c--"
  }
  print "--b\n\n1: 0\n--b--"
}' > files.eml
"$PROGRAM" run deck files.eml --today 2027-01-07 | grep -F 'perro: grade 0'
