// Mailbox files, and messages that are joined or copied into others.
import server/scenarios { CommandResult, read_file, run_command, write_file }
import ../samples { html, multipart, plain }
import ./helpers {
  casa, expect_applied, expect_reported, gato, joined_reason, mime_reply, nino, perro, reply,
  single, with_deck, with_sheet_of_three,
}

test "a missing mailbox stops the run before anything changes" with scenarios {
  with_deck(() => {
    write_file("in", reply("a", perro, 7, "5"))
    expect run_command("run es in typo --today 2027-01-07")
      == CommandResult { exit_code: 2, stderr: "vocab: \"typo\": no such file or folder\n" }
    expect read_file("es/schedule.json") is none
  })
}

test "a quoted From line in an .eml file isn't a note" with scenarios {
  with_deck(() => {
    write_file("in.eml", single(reply("a", perro, 7, "4\n>From my notes: 5")))
    expect run_command("run es in.eml --today 2027-01-07").exit_code == 0
    expect run_command("list es").stdout.lines()[1]
      == "perro  2027-01-08         1            1  2.50"
  })
}

test "an earlier message that's copied into an .eml file isn't a reply of its own" with scenarios {
  with_deck(() => {
    (references, reason) = each(
      ("References: <old@x>\n", "it has no new text above the quoted message"),
      ("", joined_reason),
    )

    own = reply("a", perro, 7, "").replace("Subject:", "{references}Subject:")
    earlier = "From ann Thu Jan 7\nSubject: [vocab-2027-01-07-{perro}]\nMessage-ID: <old@x>\n\n5\n"
    expect_reported(each(own[..], single(own)[..]) + earlier, reason, "in.eml", flashcards: 2)
  })
}

test "replies that were joined into one message are reported" with scenarios {
  with_deck(() => {
    file = single(reply("a", perro, 7, "4")) + single(reply("b", nino, 7, "1"))
    expect_reported(file, joined_reason, "all.mbox", flashcards: 2)
  })
}

test "a reply that's joined to another with no line break is reported" with scenarios {
  with_sheet_of_three(() => {
    form = each(html("<div>4</div><blockquote>q</blockquote>"), plain("4\n\n> q"))
    expect_reported(
      single(mime_reply("a", perro, form)).trim_end() + single(mime_reply("b", gato, plain("0"))),
      joined_reason,
    )
  })
}

test "a header that's wholly quoted isn't reported as joined" with scenarios {
  with_sheet_of_three(() => {
    link = `<a href="mailto:other@example.org">&lt;other@example.org&gt;</a>`
    form = each(
      plain("1, the dog\n\n> Message-ID: <other@example.org>\n> Subject: perro\n\nAnn Lee"),
      html("<div>1, the dog</div><blockquote><pre>\nMessage-ID: {link}\n</pre></blockquote>"),
    )

    expect_applied(single(mime_reply("a", perro, form)), "perro", 1, "the dog")
  })
}

test "a reply that's joined on at a closing boundary is reported" with scenarios {
  with_sheet_of_three(() => {
    first = single(mime_reply("a", casa, multipart("mixed", ["\n5"]))).trim_end() + ""
    expect_reported(first + single(mime_reply("b", perro, plain("0"))), joined_reason, "joined.eml")
  })
}

test "a reply may quote its flashcard's Message-ID as a link" with scenarios {
  with_sheet_of_three(() => {
    id = "vocab-2027-01-07-{casa}@example.com"
    quoted = "Message-ID: <a href=\"mailto:{id}\">&lt;{id}&gt;</a>"
    form = html("<div>2, a flat hill</div><blockquote><pre>\n{quoted}\n</pre></blockquote>")
    expect_applied(single(mime_reply("a", casa, form)), "casa", 2, "a flat hill")
  })
}
