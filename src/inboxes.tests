import ./samples { january }

fn deck(row: Str = "perro,dog") -> Deck {
  decks.parse("test", "front,back\n{row}\n") catch _ { panic("that's a deck") }
}

fn reply(id: Str, date: Str, body: Str = "4", asked: Int = 7) -> Text {
  card_id = deck().cards_by_id.keys()[0]
  "From ann\nMessage-ID: <{id}>\nDate: {date}\nSubject: Re: perro\n"
    + "In-Reply-To: <vocab-{january(asked)}-{card_id}@example.com>\n\n{body}\n\n"
}

// It's the 10th, in Tokyo.
fn inbox_of(file: Str, cards: Deck, schedule: Schedule, name: Str = "in") -> Inbox {
  tokyo = zone.parse_posix("JST-9") else panic("that's a zone")
  var inbox = Inbox.new()
  calendar = Calendar { zone: tokyo, today: january(10) }
  inbox.add_mailbox(name, file, cards, History.new(), schedule, calendar)
  inbox
}

fn reviews_of(file: Str) -> List<Review> { inbox_of(file, deck(), Schedule.new()).reviews() }

fn answered(date: Str) -> Date { reviews_of(reply("a", date))[0].answered }

test "a review is on the day of its reply, where the learner is" {
  expect answered("7 Jan 2027 14:59 +0000") == january(7)
  expect answered("7 Jan 2027 15:00 +0000") == january(8)
}

test "a wrong or missing date can't put a review before its flashcard or after today" {
  expect answered(each("1 Jan 1970 00:00 +0000", "1 Jan 0000 00:00 +0000")) == january(7)
  expect answered(each("31 Dec 9999 23:59 +0000", "soon", "")) == january(10)
}

test "reviews are in the order they were written, and ties keep the file's order" {
  file = reply("undated", "")
    + reply("late", "8 Jan 2027 09:00 +0000")
    + reply("tie", "8 Jan 2027 09:00 +0000")
    + reply("early", "8 Jan 2027 10:00 +0200")
  expect reviews_of(file).map(review => review.message_id) == ["early", "late", "tie", "undated"]
}

test "replies that are a second apart are put in order" {
  file = reply("second", "8 Jan 2027 09:00:01 +0000") + reply("first", "8 Jan 2027 09:00:00 +0000")
  expect reviews_of(file).map(review => review.message_id) == ["first", "second"]
}

test "a flashcard is passed over, and other mail is reported" {
  flashcard = "From a\nMessage-ID: <vocab-2027-01-07-aaaa@example.com>\n\n5\n"
  inbox = inbox_of(flashcard + "From b\nMessage-ID: <b>\n\n5\n", deck(), Schedule.new())
  expect inbox.reviews().is_empty() and inbox.seen_before == 0
  expect inbox.problems
    == [Problem { file: "in", line: 5, subject: "", reason: incoming.Unreadable.no_tag.message }]
}

test "each problem says where it is, and the other replies are still read" {
  file = reply("a", "", body: "easy") + reply("b", "") + reply("c", "", asked: 11)
  inbox = inbox_of(file, deck(), Schedule.new())
  expect inbox.reviews().map(review => review.message_id) == ["b"]
  expect inbox.problems.map(each => "{each.file}:{each.line} {each.subject}: {each.reason}") == [
    "in:1 Re: perro: {answers.Unclear.no_grade.message}",
    "in:17 Re: perro: {Mismatch.future_day.message}",
  ]
}

test "a reply to a card that has gone is reported, unless it was applied before" {
  file = reply("a", "")
  var schedule = Schedule.new()
  expect inbox_of(file, deck("gato,cat"), schedule).problems.map(each => each.reason)
    == [Mismatch.unknown_card.message]

  _ = schedule.apply_all(reviews_of(file))
  inbox = inbox_of(file, deck("gato,cat"), schedule)
  expect inbox.problems.is_empty() and inbox.seen_before == 1
}

test "a header that's too long to read still gives its subject and its Message-ID" {
  padded = reply("a", "").replace("Message-ID:", "X-Pad: {"a".repeat(1 << 20)}\nMessage-ID:")
  var schedule = Schedule.new()
  expect inbox_of(padded, deck(), schedule).problems.map(each => each.subject) == ["Re: perro"]

  _ = schedule.apply_all(reviews_of(reply("a", "")))
  expect inbox_of(padded, deck(), schedule).seen_before == 1
}

type Kind = plain | attributed | html | multipart | folded_id | id_second | repeat | flashcard

fn saved(kind: Kind, id: Str) -> Text {
  message = match kind {
    :plain => reply(id, "")
    :attributed => reply(id, "", body: "4\n\nOn Thursday, Ann wrote:\n> 5")
    :html => reply(id, "", body: "<div>4</div><blockquote>q</blockquote>")
      .replace("Subject:", "Content-Type: text/html\nSubject:")
    :multipart => reply(id, "", body: "--{id}\n\n4\n--{id}--")
      .replace("Subject:", "Content-Type: multipart/mixed; boundary={id}\nSubject:")
    :id_second => reply(id, "").replace("Message-ID:", "To: ann@example.org\nMessage-ID:")
    :folded_id => reply(id, "").replace("Message-ID: ", "message-id:\n ")
    :repeat => reply("applied", "")
    :flashcard =>
      "Message-ID: <vocab-2027-01-07-aaaa@example.com>\nSubject: gato\n\nQuestion: gato\n"
  }

  message.trim_prefix("From ann\n")
}

// Each message is saved with or without a "From " line above it.
test "however messages are put in a file, no reply is lost in silence" (messages: [(Kind, Bool)]) {
  name = each("in", "in.eml")
  var schedule = Schedule.new(), file = "", new_ids = List<Text>()
  _ = schedule.apply_all(reviews_of(reply("applied", "")))
  for at, (kind, is_marked) in messages {
    if is_marked { file.add("From ann\n") }
    file.add(saved(kind, "r{at}"))
    if kind is not :repeat | :flashcard { new_ids.push("r{at}") }
  }

  inbox = inbox_of(file.replace("\n", each("\n", "\r\n")), deck(), schedule, name)
  reviews = inbox.reviews()
  expect reviews.all(review => review.marks["perro"].answer.note.is_empty())
  if inbox.problems.is_empty() { expect reviews.map(review => review.message_id) == new_ids }

  is_real_mbox = name == "in" and messages.all(((_, is_marked)) => is_marked)
  if is_real_mbox or messages.size == 1 { expect inbox.problems.is_empty() }
}

test "a joined reply is reported, however the message before it ends" {
  first = saved(each(Kind.all), each("r1", "applied"))
  second = saved(each(Kind.all.filter(kind => kind is not :repeat)), "r2")
    .replace("boundary=r2", "boundary=r1")
    .replace("--r2", "--r1")
  end = each("", " ", "\n", "\n>", "\n> q", "\n--", "\n<blockquote>q", "\n> Message-ID: <r0>")
  file = (first.trim_end() + end + second).replace("\n", each("\n", "\r\n"))

  var schedule = Schedule.new()
  _ = schedule.apply_all(reviews_of(reply("applied", "")))
  inbox = inbox_of(file, deck(), schedule)
  expect inbox.reviews().is_empty() and inbox.problems.map(each => each.reason) == [joined_reason]
}
