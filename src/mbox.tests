fn split(file: Str, name: Str = "saved") -> List<(Int, Text)> {
  var messages = List<(Int, Text)>()
  each_message(name, file, message => messages.push((message.line, message.bytes.utf8_lossy())))
  messages
}

test "a mailbox is split at its From lines" {
  expect split("From ann Thu Jan  7 09:00:00 2027\nA: 1\n\n4\n\nFrom - \r\nB: 2\r\n\r\n5")
    == [(1, "A: 1\n\n4\n\n"), (6, "B: 2\r\n\r\n5\n")]
}

test "a message isn't lost if there's no blank line before it" {
  expect split("From a\nA: 1\n\n4\nFrom b\nB: 2\n") == [(1, "A: 1\n\n4\n"), (5, "B: 2\n")]
}

test "a single saved message is a mailbox too" {
  expect split("\u{feff}From: ann\nTo: cards\n\n4\n") == [(1, "From: ann\nTo: cards\n\n4\n")]
}

test "an empty file has no messages" { expect split(each("", "\n \r\n")).is_empty() }

test "a From line in a body stays there, and quoted lines keep their marks" {
  expect split("From a\nA: 1\n\nFrom memory\n>From here\n>>From there\n>4\n")
    == [(1, "A: 1\n\nFrom memory\nFrom here\n>From there\n>4\n")]
}

test "any bytes can be split" (file: List<u8>) {
  name = each("saved", "saved.eml")
  each_message(name, file, message => { expect not message.bytes.trim().is_empty() })
}

test "a single message is neither split nor unescaped" {
  message = "A: 1\n\n4\n>From my notes: 5\n\nFrom ann Thu Jan 7\nB: 2\n\n5\n"
  expect split(each("", "\n", "\u{feff}") + message, each("saved", "a.eml", "a.mbox"))
    == [(1, message)]
  expect split("From - Thu Jan 7\n{message}", each("a.eml", "A.EML")) == [(1, message)]
}

test "an mbox file may begin with blank lines" {
  expect split("\u{feff}\r\n\nFrom a\nA: 1\nFrom b\nB: 2\n") == [(3, "A: 1\n"), (5, "B: 2\n")]
}

table Line     | plain: Str     | escaped: Str {
  blank        | ""             | ""
  grade        | "5"            | "5"
  header       | "Subject: old" | "Subject: old"
  quoted       | "> From ann"   | "> From ann"
  from         | "From ann"     | ">From ann"
  quoted_from  | ">From ann"    | ">>From ann"
  quoted_twice | ">>From ann"   | ">>>From ann"
}

test "the messages that are put in an mbox file come out as they were" (bodies: [List<Line>]) {
  end = each("\n", "\r\n")
  var file = "", expected = List<(Int, Text)>()
  for body in bodies {
    message = "A: 1{end}{end}" + body.map(line => "{line.plain}{end}").join("")
    expected.push((file.count("\n") + 1, message))
    file += "From ann{end}A: 1{end}{end}" + body.map(line => "{line.escaped}{end}").join("")
  }

  expect split(file) == expected
}
