import ./replies { fields }
import ./samples { html, multipart }

fn is_joined(message: Str) -> Bool { has_joined_message(incoming.parse(message)) }

test "a quoted or attached message isn't a joined one" {
  references = "References: <r0@x>\n"
  copied = each("Message-ID: <vocab-2027-01-07-aaaa@example.com>", "Message-Id:\n <r0@x>")
  expect not is_joined("{fields}{references}\n4\n\nFrom: Ann\n{copied}\n\n> 5\n")
  expect not is_joined("{fields}\n4\n\n> Message-ID: <r0@x>\n> 5\n")

  attached = "Content-Type: message/rfc822\n\nMessage-ID: <r0@x>\n\n5"
  expect not is_joined(fields + multipart("mixed", ["\n4", attached]))
  expect is_joined(fields + multipart("mixed", ["\n4", attached]) + "Message-ID: <r2@x>\n\n5")
}

test "a header that's copied into HTML isn't a joined message" {
  copied = "Message-ID:{each(" ", "\n ")}&lt;vocab-2027-01-07-aaaa@example.com&gt;<br>\n"
  message = fields + html("4<blockquote>From: Ann<br>\n{copied}</blockquote>\n")
  expect not is_joined(message)
  expect is_joined(message + "Message-ID: <r2@x>\n\n5")
}

test "however a header is quoted in plain text, it isn't a joined message" {
  mark = each("> ", ">", ">> ", "  > ", "| ", "  ")
  id_line = "Message-ID:{each(" ", "\n{mark} ")}<r0@x>"
  rest = each("", "\n{mark}Subject: perro", "\n{mark}In-Reply-To: <r@x>\n{mark}\n{mark}5")
  below = each("", "Ann Lee\n", "2: 4\n", "Grade: 4\n", "\nSubject: dogs\n")
  expect not is_joined("{fields}\n4\n\n{mark}{id_line}{rest}\n{below}\n")
}

test "however a header is quoted in HTML, it isn't a joined message" {
  id = each("&lt;r0@x&gt;", "&#60;r0@x&#62;", "<b>&lt;r0@x&gt;</b>", `<a href="r0@x">r0@x</a>`)
  label = each("Message-ID: ", "Message-ID:&nbsp;", "<b>Message-ID:</b> ", "Message-ID:\n ")
  header = "{each("", "\n")}{label}{id}{each("", "<br>")}\nSubject: perro\n{each("", "\n5\n")}"
  expect not is_joined(fields + html("4<blockquote><pre>{header}</pre></blockquote>"))
}

test "a field that only looks like the start of a joined message isn't one" {
  unescaped = "4<blockquote>Message-ID: <r0@x>\nSubject: perro{each("", "\n")}</blockquote>\n"
  expect not is_joined(fields + html(unescaped))
  expect not is_joined("{fields}\n4\n\nX-Original-Message-ID: <r0@x>\nSubject: perro\n")
}
