import csv
import smtp
import extra/mime
import ./grade_lines
import ./replies
import ./samples { SavedCard, january, schedule_json }

type Day = Int where 7 <= it <= 11
type Few = Int where 0 <= it <= 6

// A card on the 10th. `due` is none if it has never been graded.
data State { due: Day?, is_written: Bool = false }

// The cards' fronts count down, so that the word list's order isn't the alphabet's.
fn front_at(at: Int) -> Text { "w{9999 - at}" }

fn deck_of(size: Int) -> Deck {
  rows = List.filled_by(size, at => "{front_at(at)},back\n").join("")
  decks.parse("test", "front,back\n{rows}") catch _ { panic("that's a deck") }
}

fn decoded(saved: Str) -> Schedule {
  json.decode_saved<Schedule>(saved) catch _ { panic("that's a schedule") }
}

fn schedule_of(cards: [State]) -> Schedule {
  var graded = List<SavedCard>(), last_written = List<(Text, Int)>()
  for at, card in reverse cards {
    front = front_at(at)
    last_written.push((front, if card.is_written { 10 } else { 9 }))
    due = card.due else continue
    interval_days = 1 + at % 6
    graded.push(SavedCard {
      front,
      repetitions: at % 2,
      interval_days,
      reviewed: due - interval_days,
    })
  }

  decoded(schedule_json(graded, last_written))
}

fn chosen(cards: [State], limits: Limits) -> Sheet {
  choose(deck_of(cards.size), schedule_of(cards), limits, january(10))
}

test "graded cards come first, earliest first, and new ones fill the room that's left" {
  days: List<Day?> = [none, 10, 8, 11, none, 10, none]
  expect chosen(days.map(due => State { due }), Limits { cards: 5, new: 3 })
    == Sheet { fronts: [2, 1, 5, 0, 4].map(front_at), new_count: 2, waiting: 1 }
}

test "the cards are those that are picked one at a time" (cards: [State], more: Few, new: Few) {
  limits = Limits { cards: max(new + more, 1), new }
  var expected = Sheet { fronts: [], new_count: 0, waiting: 0 }
  turns: List<Day?> = [7, 8, 9, 10, none]
  for due in turns {
    for at, card in cards {
      if card.due != due or card.is_written { continue }
      if expected.fronts.size == limits.cards or (due is none and expected.new_count == new) {
        expected.waiting += 1
        continue
      }

      expected.fronts.push(front_at(at))
      if due is none { expected.new_count += 1 }
    }
  }

  expect chosen(cards, limits) == expected
}

fn written(fronts: [Text], deck: Deck, schedule: Schedule = Schedule.new()) -> Text {
  address = smtp.Address.parse("ann@example.org") else panic("that's an address")
  addresses = Addresses { sender: address, learner: address }
  sheet = Sheet { fronts, new_count: 0, waiting: 0 }
  sheet.write(deck, schedule, addresses, january(10), january(10).start_of_day()).1
}

fn with_note(front: Str, note: Str) -> Schedule {
  decoded(schedule_json([SavedCard { front, note }]))
}

test "a sheet has its tag, instructions, the fronts, a gap and the answers" {
  deck = decks.parse("test", "front,back\nperro,dog\nniño,child\n")
  text = written(["niño", "gone", "perro"], deck, with_note("niño", "not\nnino"))
  (message, problems) = mime.parse(text, mime.Limits {})
  expect text.is_ascii() and problems.is_empty()
  expect message.headers.get_text("subject") == "Your sheet [vocab-2027-01-10-sheet-test]"
  expect message.headers.get_text("message-id") == "<vocab-2027-01-10-sheet-test@example.org>"

  body = message.text_strict().lines().join("\n")
  expect body.starts_with("Recall the answers")
  expect body.ends_with(
    "  0 = no idea\n\n(1) niño\n(2) gone\n(3) perro\n"
      + "\n".repeat(30)
      + "(1) niño = child  [Your note: not nino]\n"
      + "(2) gone = (it has left the deck)\n"
      + "(3) perro = dog"
  )
}

test "a sheet is passed over, even if a mail service changes its id or its heading" {
  text = written([front_at(0)], deck_of(1))
  changed = each("<vocab-", "Auto-Submitted", "Flashcards")
  expect replies.read_reply(text.replace(changed, "X{changed}")) is none
}

test "a deck id that was edited is either refused or found again" (id: Text) {
  deck_id = each(id, "my-deck", "my deck", "vocab-es", "a]", "", "a".repeat(each(37, 38)))
  text = written(["perro"], decks.parse(deck_id, decks.empty_file)) catch _ {
    expect deck_id != "my-deck" and deck_id != "a".repeat(37)
    return
  }

  subject = mime.Headers.parse(text).get_text("subject") else ""
  expect tags.find_tag(subject) == Tag { topic: :sheet(deck_id), day: january(10) }
  expect replies.read_reply(text) is none
}

test "no line of a sheet passes for a grade line" (front: Text, back: Text, note: Text) {
  extra = each("", "2: 5", "\n2. 5")
  var file = csv.Writer.for_programs(',')
  file.write_row(["front", "back"])
  file.write_row([extra + front, extra + back])
  deck = decks.parse("test", file.take_text()) catch _ { return }

  for _, card in deck.cards_by_id {
    text = written([card.front], deck, with_note(card.front, extra + note))
    for line in mime.parse(text, mime.Limits {}).0.text_strict().lines() {
      expect grade_lines.read("1: 4\n\n{line}").size == 1
    }
  }
}
