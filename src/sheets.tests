fn january(day: Int) -> Date { Date.of(2027, 1, day) else panic("that's a date") }

type Day = Int where 7 <= it <= 11
type Few = Int where 0 <= it <= 6

// A card on the 10th. `due` is none if it has never been graded.
data State { due: Day?, is_written: Bool = false }

// The cards' fronts count down, so that the word list's order isn't the alphabet's.
fn front_at(at: Int) -> Text { "w{9999 - at}" }

fn deck_of(size: Int) -> Deck {
  rows = List.filled_by(size, at => "{front_at(at)},back\n").join("")
  decks.parse("test", "front,back\n{rows}") catch _ { panic("that's a deck") }
}

fn schedule_of(cards: [State]) -> Schedule {
  var entries = List<Text>(), written = List<Text>()
  for at, card in reverse cards {
    written.push("\"{front_at(at)}\":\"{january(if card.is_written { 10 } else { 9 })}\"")
    due = card.due else continue
    interval = 1 + at % 6
    progress = "\{\"repetitions\":{at % 2},\"interval_days\":{interval},\"ease\":2.5}"
    rest = "\"reviewed\":\"{january(due - interval)}\",\"note\":\"\""
    entries.push("\"{front_at(at)}\":\{\"progress\":{progress},{rest}}")
  }

  maps = "\"entries\":\{{entries.join(",")}},\"last_written\":\{{written.join(",")}}"
  json.decode_saved<Schedule>("\{{maps},\"applied\":[]}") catch _ { panic("that's a schedule") }
}

fn chosen(cards: [State], limits: Limits) -> Sheet {
  choose(deck_of(cards.size), schedule_of(cards), limits, january(10))
}

test "graded cards come first, earliest first, and new ones fill the room that's left" {
  days: List<Day?> = [none, 10, 8, 11, none, 10, none]
  expect chosen(days.map(due => State { due }), Limits { cards: 5, new: 3 })
    == Sheet { fronts: [2, 1, 5, 0, 4].map(front_at), new_count: 2, waiting: 1 }
}

test "the cards are those that are picked one at a time" (cards: [State], more: Few, new: Few) {
  limits = Limits { cards: max(new + more, 1), new }
  var expected = Sheet { fronts: [], new_count: 0, waiting: 0 }
  turns: List<Day?> = [7, 8, 9, 10, none]
  for due in turns {
    for at, card in cards {
      if card.due != due or card.is_written { continue }
      if expected.fronts.size == limits.cards or (due is none and expected.new_count == new) {
        expected.waiting += 1
        continue
      }

      expected.fronts.push(front_at(at))
      if due is none { expected.new_count += 1 }
    }
  }

  expect chosen(cards, limits) == expected
}
