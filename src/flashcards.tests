import csv
import smtp
import extra/mime
import ./answers
import ./incoming
import ./replies

fn thursday() -> Date { Date.of(2027, 1, 7) else panic("that's a date") }

fn address(text: Str) -> smtp.Address { smtp.Address.parse(text) else panic("that's an address") }

fn written(card: Card, note: Str = "") -> Text {
  addresses = Addresses {
    sender: address("cards@example.com"),
    learner: address("ann@example.org"),
  }

  write(card, note, addresses, thursday(), thursday().start_of_day() + 8h)
}

test "a flashcard has its headers, both sides and the last note" {
  text = written(Card { id: "0123456789ab", front: "niño", back: "child" }, "not nino")
  expect text.is_ascii()

  (message, problems) = mime.parse(text, mime.Limits {})
  expect problems.is_empty()
  expect message.headers.get_text("from") == "Flashcards <cards@example.com>"
  expect message.headers.get_text("to") == "ann@example.org"
  expect message.headers.get_text("auto-submitted") == "auto-generated"
  expect message.headers.get_text("date") == "Thu, 07 Jan 2027 08:00:00 +0000"
  expect message.headers.get_text("subject") == "niño [vocab-2027-01-07-0123456789ab]"
  expect message.headers.get_text("message-id") == "<vocab-2027-01-07-0123456789ab@example.com>"

  lines = message.text_strict().lines().filter(line => not line.is_empty()).map(line => "{line}")
  expect lines[0] == "Question: niño"
  expect lines[2].ends_with("Put any note on the grade's line.")
  expect lines.last_items(2) == ["Answer: child", "Your note: not nino"]
  expect not lines.join(" ").first_bytes(250).contains("child")
}

// Gives a header field another value, or removes it.
fn with_field(message: Str, name: Str, value: Str?) -> Text {
  others = message.lines().filter(line => not line.starts_with("{name}:")).join("\n")
  if value is some(text) { "{name}: {text}\n{others}" } else { others }
}

test "a flashcard is told from other mail, whatever a mail service changes" {
  sent = written(Card { id: "0123456789ab", front: each("perro", "niño"), back: "a word" })
  relayed = with_field(sent, "From", each("Flashcards <a@relay.example>", `"Flashcards" <b@x>`))
  threaded = with_field(relayed, "References", each(none, "<thread@relay.example>"))
  replaced = with_field(threaded, "Message-ID", each(none, "<1@relay.example>"))
  expect replies.read_reply(replaced) is none
  expect replies.read_reply(with_field(threaded, "Auto-Submitted", none)) is none

  bounce = with_field(replaced, "From", "Mail Delivery <postmaster@relay.example>")
  expect replies.read_reply(bounce) fails incoming.Unreadable.automatic
  expect replies.read_reply(
    with_field(replaced, "Subject", "News")
  ) fails incoming.Unreadable.no_tag

  // A learner may reply from the flashcards' own address and name.
  typed = with_field(with_field(threaded, "Message-ID", "<r@x>"), "Auto-Submitted", none)
  expect replies.read_reply(typed.cut_text("\n\n").0 + "\n\n4\n")?.content
    == :card("0123456789ab", answers.Answer { grade: 4, note: "" })
}

test "any card that a deck accepts can be mailed and recognized, and has no grade of its own" (
  front: Text,
  back: Text,
  note: Text,
) {
  var file = csv.Writer.for_programs(',')
  file.write_row(["front", "back"])
  file.write_row([front, back])
  deck = decks.parse("deck", file.take_text()) catch _ { return }

  for id, card in deck.cards_by_id {
    text = written(card, note)
    (message, _) = mime.parse(text, mime.Limits {})
    subject = message.headers.get_text("subject") else ""
    expect tags.find_tag(subject) == Tag { topic: :card(id), day: thursday() }

    // A front such as "@:" makes the first line look like an attribution.
    expect answers.read(message.text_strict()) fails :no_grade | :no_own_text
  }
}
