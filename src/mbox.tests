fn split(file: Str) -> List<(Int, Text)> {
  var messages = List<(Int, Text)>()
  each_message(file, message => messages.push((message.line, message.bytes.utf8_lossy())))
  messages
}

test "a mailbox is split at its From lines" {
  expect split("From ann Thu Jan  7 09:00:00 2027\nA: 1\n\n4\n\nFrom - \r\nB: 2\r\n\r\n5")
    == [(1, "A: 1\n\n4\n\n"), (6, "B: 2\r\n\r\n5\n")]
}

test "a message isn't lost if there's no blank line before it" {
  expect split("From a\nA: 1\n\n4\nFrom b\nB: 2\n") == [(1, "A: 1\n\n4\n"), (5, "B: 2\n")]
}

test "a single saved message is a mailbox too" {
  expect split("\u{feff}From: ann\nTo: cards\n\n4\n") == [(1, "From: ann\nTo: cards\n\n4\n")]
}

test "an empty file has no messages" { expect split(each("", "\n \r\n")).is_empty() }

test "a From line in a body stays there, and quoted lines keep their marks" {
  expect split("From a\nA: 1\n\nFrom memory\n>From here\n>>From there\n>4\n")
    == [(1, "A: 1\n\nFrom memory\nFrom here\n>From there\n>4\n")]
}

test "any bytes can be split" (file: List<u8>) {
  each_message(file, message => { expect not message.bytes.trim().is_empty() })
}
