#!/bin/sh
# Runs the built program on 100,000 HTML replies, on one that's nested 500,000 deep, and on one that
# pictures split into thousands of parts.
set -eu

"$PROGRAM" init deck --to ann@example.org
echo 'perro,dog' >> deck/cards.csv
"$PROGRAM" run deck --today 2027-01-07
answers="In-Reply-To: <$(basename deck/outbox/*.eml .eml)@example.org>"

awk -v answers="$answers" 'BEGIN {
  for (n = 0; n < 100000; n++) {
    print "From ann\nMessage-ID: <" n "@example.org>\n" answers "\nContent-Type: text/html\n"
    print "<style>p { margin: 0 }</style><div><b>" n % 6 "</b>, ni&ntilde;o</div><blockquote>"
    for (line = 0; line < 20; line++) print "<div>5</div>"
    print "</blockquote>\n"
  }
}' > replies.mbox
"$PROGRAM" run deck replies.mbox --today 2027-01-08 > out
grep -F 'Replies: 100000 new, 0 seen before, 0 not understood.' out

awk -v answers="$answers" 'BEGIN {
  print "Message-ID: <deep@example.org>\n" answers "\nContent-Type: text/html\n"
  for (n = 0; n < 500000; n++) print "<div><blockquote><b>5"
  for (n = 0; n < 500000; n++) print "</b></blockquote>"
  print "2, deep"
}' > deep.eml
"$PROGRAM" run deck deep.eml --today 2027-01-08 | grep -F 'perro: grade 2'
"$PROGRAM" list deck | grep ' deep$'

awk -v answers="$answers" 'BEGIN {
  print "Message-ID: <parts@example.org>\n" answers "\nContent-Type: multipart/mixed; boundary=b\n"
  for (n = 0; n < 4990; n++) {
    print "--b\nContent-Type: text/html\n\n<br>\n--b\nContent-Type: image/gif\n\nGIF89a"
  }
  print "--b\nContent-Type: text/html\n\n1, last\n--b--"
}' > parts.eml
"$PROGRAM" run deck parts.eml --today 2027-01-08 | grep -F 'perro: grade 1'
"$PROGRAM" list deck | grep ' last$'
