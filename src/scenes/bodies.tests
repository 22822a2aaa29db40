// Replies in HTML, and replies with attached files.
import server/scenarios { run_command, write_file }
import ../samples { html, multipart, plain }
import ./helpers {
  casa, expect_applied, expect_reported, expect_run, gato, mesa, mime_reply, perro, with_deck,
  with_sheet_of_three, with_sheets, write_words,
}

const html_attribution = "<div>On Thu, Jan 7, 2027 at 8:00 AM Flashcards &lt;"
  + `<a href="mailto:a@example.org">a@example.org</a>&gt; wrote:<br></div>`

test "HTML replies to flashcards are applied, once" with scenarios {
  with_deck(() => {
    write_words("perro gato casa mesa")
    page = "<html><head><title>5</title><style>p \{ margin: 0 }</style></head>\n"
      + "<body><div><b>4</b>, ni&ntilde;o &amp;\n   ni&#241;<i>a</i></div><div><br></div>"
      + "<div>Ann Lee</div><br>{html_attribution}<blockquote>Question: perro</blockquote>"
      + "</body></html>"
    linked = `3<br>not <a href="https://example.org/5">caza</a><br>&nbsp;<br>Ann Lee`
    base64 = "Content-Transfer-Encoding: base64\n\n"
    with_picture = multipart("related", [
      "Content-Type: text/html; charset=iso-8859-1\n{base64}"
        + "PGRpdj41LCBm4WNpbDxpbWcgc3JjPSJjaWQ6bG9nbyIgYWx0PSIxIj48L2Rpdj4=",
      "Content-Type: image/gif\nContent-ID: <logo>\n{base64}R0lGODlh",
    ])

    write_file(
      "in",
      mime_reply("a", perro, html(page))
        + mime_reply("b", gato, html("<!-- 5 --><script>5</script><p>2</p><p>Ann Lee</p>"))
        + mime_reply("c", casa, html(linked))
        + mime_reply("d", mesa, with_picture),
    )
    expect_run("in --today 2027-01-07", [
      "perro: grade 4, next due 2027-01-08",
      "gato: grade 2, next due 2027-01-08",
      "casa: grade 3, next due 2027-01-08",
      "mesa: grade 5, next due 2027-01-08",
      "Replies: 4 new, 0 seen before, 0 not understood.",
      "Wrote 0 flashcards for 2027-01-07.",
    ])

    expect run_command("list es").stdout.lines()[1..] == [
      "perro  2027-01-08         1            1  2.50  niño & niña",
      "gato   2027-01-08         1            0  2.18",
      "casa   2027-01-08         1            1  2.36  not caza",
      "mesa   2027-01-08         1            1  2.60  fácil",
    ]

    expect_run("in --today 2027-01-07", [
      "Replies: 0 new, 4 seen before, 0 not understood.",
      "Wrote 0 flashcards for 2027-01-07.",
    ])
  })
}

test "HTML replies to a sheet are applied" with scenarios {
  with_sheets("--cards 9 --new 9", () => {
    write_words("perro gato casa mesa")
    expect_run("--today 2027-01-07", [
      "Wrote a sheet for 2027-01-07: 0 to review, 4 new, 0 waiting.",
    ])

    page = "<div>1: 4</div>\n<div>\n  <div>2:&nbsp;1, not <b>pato</b></div>\n</div>\n"
      + "<div>or gota</div><div><br></div>{html_attribution}"
      + "<blockquote>(1) perro<br>(2) gato</blockquote>"
    write_file(
      "in",
      mime_reply("a", "sheet-test", html(page))
        + mime_reply("b", "sheet-test", html("<pre>4: 5\n3: 3, slow</pre>")),
    )
    expect_run("in --today 2027-01-07", [
      "perro: grade 4, next due 2027-01-08",
      "gato: grade 1, next due 2027-01-08",
      "mesa: grade 5, next due 2027-01-08",
      "casa: grade 3, next due 2027-01-08",
      "Replies: 2 new, 0 seen before, 0 not understood.",
      "Wrote no sheet for 2027-01-07.",
    ])

    expect run_command("list es").stdout.lines()[1..] == [
      "perro  2027-01-08         1            1  2.50",
      "gato   2027-01-08         1            0  1.96  not pato or gota",
      "casa   2027-01-08         1            1  2.36  slow",
      "mesa   2027-01-08         1            1  2.60",
    ]
  })
}

test "plain text outranks HTML, and unclear or attached HTML is reported" with scenarios {
  with_deck(() => {
    write_words("perro gato casa mesa")
    attached = "Content-Disposition: attachment; filename=page.html\n" + html("<p>5</p>")
    write_file(
      "in",
      mime_reply("a", perro, multipart("alternative", [plain("2"), html("<p>5</p>")]))
        + mime_reply("b", gato, multipart("alternative", [plain("five"), html("<p>5</p>")]))
        + mime_reply("c", casa, multipart("mixed", [attached]))
        + mime_reply("d", mesa, html("<div>4<span>.5</span></div>"))
        + mime_reply("e", mesa, html("<div>4</div><div>2</div>"))
        + mime_reply("f", mesa, html("<style>\n4\n</style><div><br></div>")),
    )

    result = run_command("run es in --today 2027-01-07")
    expect result.exit_code == 1
      and result.stdout.lines() == [
        "perro: grade 2, next due 2027-01-08",
        "Replies: 1 new, 0 seen before, 5 not understood.",
        "Wrote 3 flashcards for 2027-01-07.",
      ]

    expect result.stderr.lines().map(line => line.cut_text("\": ").1 else line) == [
      "its new text doesn't begin with a grade from 0 to 5",
      "it has no plain text, so set your mail program to send that too",
      "it seems to give more than one grade",
      "it seems to give more than one grade",
      "it has no new text above the quoted message",
    ]
  })
}

test "a flashcard's grade isn't read below an hr" with scenarios {
  with_sheet_of_three(() => {
    expect_reported(
      mime_reply("a", perro, html("<hr><div>0</div>")),
      "it has no new text above the quoted message",
    )
  })
}

// A saved web page, which has this text as both plain text and HTML.
fn attached_page(text: Str) -> Text {
  "Content-Disposition: attachment; filename=old.mht\n"
    + multipart("alternative", [plain(text), html(text)], "c")
}

test "the parts of an attached file aren't read" with scenarios {
  with_sheet_of_three(() => {
    (topic, parts) = each(
      ("sheet-test", [plain("1: 4"), attached_page("2: 0")]),
      (perro, [attached_page("0"), html("<div>4</div>")]),
      (perro, [html("<div>4</div>"), attached_page("0")]),
    )

    expect_applied(mime_reply("a", topic, multipart("mixed", [parts[0], parts[1]])), "perro", 4)
  })
}
