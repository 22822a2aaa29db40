fn own(text: Str) -> Text { own_text(text).lines.join("|") }

test "the learner's lines are kept, without the blank ones" {
  expect own("\u{feff}\r\n  4 \r\n\r\nnearly forgot\u{a0}\r\n") == "4|nearly forgot"
  expect own("") == ""
}

test "quoted lines are left out, wherever they are" {
  quoted = each("> 2", ">2", ">> 2", "  > 2", "\u{a0}> 2", "\u{200b}> 2")
  expect own("{quoted}\n4\n{quoted}\nnote\n{quoted}") == "4|note"
}

test "nothing is read from the start of an earlier message or a signature on" {
  start = each(
    "On Thu, 7 Jan 2027 at 08:00, Cards <cards@example.com> wrote:",
    "On Thursday, Cards wrote:",
    "On Thu, Jan 7, 2027 at 8:00 AM Cards <\ncards@example.com> wrote:",
    "On Thursday, a sender with a long name\nthat goes on\nand on\nwrote:",
    "> On Jan 7, 2027, at 08:00, Cards wrote:",
    "Am 07.01.27 um 08:00 schrieb Cards:",
    "Le 7 janv. 2027, Cards a écrit\u{a0}:",
    "5. jan. 2027 kl. 08.00 skrev Cards\n<cards@example.com>:",
    "4 января 2027 г., Cards пишет:",
    "Cards <cards@example.com> 于2027年1月7日写道：",
    "Cards <cards@example.com> schrieb:",
    "-----Original Message-----",
    "________________________________",
    "From: Cards\nSent: Thursday",
    "*De :* Cards\n*Envoyé :* jeudi",
    "-- ",
    "Sent from my iPhone",
  )

  gap = each("\n", "\n\n")
  expect own("4{gap}{start}{gap}2\n> 1\n3") == "4"
  expect own("{start}{gap}2\n> 1\n3") == ""
}

test "a copied header is known in each language" {
  label = each(
    "From",
    "Von",
    "De",
    "Da",
    "Van",
    "Fra",
    "Från",
    "Od",
    "От",
    "差出人",
    "发件人",
    "보낸 사람",
  )
  from = "{each(label + "", unicode.upper(label))}{each(": ", "：")}Cards"
  wrapped = each("", "\n<cards@example.com>", "\nof\nthe\nlong\nname")
  expect own("4\n{from}{wrapped}\nTo: Ann\n\n2") == "4"
}

test "no marks or spaces hide an attribution" {
  marks = each("", "> ", ">>", "> > ", ">\u{a0}", "\u{200f}> \u{202b}", ">\u{fffd}", "| ")
  space = each(" ", "\u{a0}", "\u{202f}", "\t", "\u{200e} ", "\u{fffd}", "Â\u{a0}", "\n")
  end = each("", " ", "\u{202c}", " Question: perro")
  start = "{marks}On{space}Thursday, Ann{each(" ", "\n> ")}wrote:{end}"
  expect own("{start}\n5") == ""
  expect own("4\n{start}\n5") == "4"
}

test "a note that only resembles one of those is kept" {
  note = each(
    "On the tip of my tongue",
    "From: my textbook",
    "I wrote:",
    "Once I wrote:",
    "Later On I wrote:",
    "at 10:30 I wrote: pero",
    "- plural is irregular",
    "first seen in 2026",
    "ann@example.org taught me at 10:30",
  )

  expect own("3\n{note}\n\n{each("", "> ")}On Thursday, Cards wrote:\n> 1") == "3|{note}"
}

test "a colon ends nothing if it's quoted, or if new text follows it" {
  expect own("2, I wrote:\npero\n\n> 1") == "2, I wrote:|pero"
  expect own("> Question: fill in:\n> 1\n4") == "4"
}

test "a note directly above the attribution is kept" {
  on = each("On ", "On\u{a0}", "> On ")
  expect own("3, seen in 2026\nOn the tip of my tongue\n{on}Thursday, Cards wrote:\n1")
    == "3, seen in 2026|On the tip of my tongue"
}

test "what is quoted makes no difference" (earlier: Text) {
  quoted = earlier.lines().map(line => "> {line}").join("\n")
  expect own("4\n\n{quoted}") == "4"
  expect own(quoted) == ""
  expect own("4\n\nOn Thursday, Cards wrote:\n{earlier}") == "4"
}
