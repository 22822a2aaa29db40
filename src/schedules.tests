import ./sm2 { Grade }

fn day(number: Int) -> Date {
  Date.of(2027, 1, 1)?.plus_days(number - 1) else panic("that's a date")
}

fn review(id: Str, grade: Grade, asked: Int, answered: Int, note: Str = "") -> Review {
  Review {
    message_id: id,
    asked: day(asked),
    answered: day(answered),
    marks: Map.of_pairs([("perro", mark(grade, note))]),
  }
}

fn mark(grade: Grade, note: Str = "", is_in_deck: Bool = true) -> Mark {
  Mark { answer: Answer { grade, note }, is_in_deck }
}

fn after(reviews: [Review]) -> Schedule {
  var schedule = Schedule.new()
  _ = schedule.apply_all(reviews)
  schedule
}

test "a new card is due at once, and a reviewed one when its interval has passed" {
  expect Schedule.new().is_due("perro", day(1))

  schedule = after([review("a", 4, 1, 1), review("b", 4, 2, 3)])
  expect schedule.entries["perro"].due() == day(9)
  expect not schedule.is_due("perro", day(8))
  expect schedule.is_due("perro", day(each(9, 10, 5000)))
}

test "a due card needs one flashcard a day" {
  var schedule = Schedule.new()
  schedule.mark_written("perro", day(1))
  expect not schedule.needs_writing("perro", day(1))
  expect schedule.needs_writing("perro", day(2))
  expect schedule.needs_writing("gato", day(1))
}

test "passing several copies of a card in one sitting counts once" {
  var schedule = after([review("a", 5, 1, 3)])
  expect schedule.apply_all([review("b", 5, 2, 3), review("c", 5, 3, 3), review("d", 5, 1, 9)])
    == List.filled(3, Outcome.applied(Map.of_pairs([("perro", Effect.not_due)])))
  expect schedule.entries == after([review("a", 5, 1, 3)]).entries
}

test "a grade under 3 counts even if the card isn't due" {
  entry = after([review("a", 5, 1, 1), review("b", 5, 2, 2), review("c", 2, 2, 2)]).entries["perro"]
  expect entry.progress.repetitions == 0 and entry.due() == day(3)
}

test "a Message-ID is applied once, whatever comes with it" {
  var schedule = after([review("a", 5, 1, 1)])
  expect schedule.apply_all([review("a", 0, 2, 2)]) == [Outcome.already_applied]
  expect schedule == after([review("a", 5, 1, 1)])
}

test "a note is kept until there's another" {
  first = [review("a", 4, 1, 1, "not pero"), review("b", 4, 2, 2)]
  expect after(first).entries["perro"].note == "not pero"
  expect after(first + [review("c", 1, 8, 8, "roll the r")]).entries["perro"].note == "roll the r"
}

test "a card can be reviewed on the calendar's last day" {
  last = Date.of(9999, 12, 31) else panic("that's a date")
  schedule = after([Review { ..review("a", 5, 1, 1), asked: last, answered: last }])
  expect schedule.entries["perro"].due() is none
  expect not schedule.is_due("perro", last)
}

type Few = Int where 0 <= it <= 9

type Failure = Int where 0 <= it <= 2

test "a sitting's failures cost what its first does, even over several runs" (
  history: [(Grade, Few, Few)],
  copies: [(Failure, Few)],
) {
  var schedule = Schedule.new()
  for at, (grade, asked, delay) in history {
    _ = schedule.apply(review("old{at}", grade, asked, asked + delay))
  }

  var eases = List<sm2.Ease>()
  for at, (grade, age) in copies {
    _ = schedule.apply(review("copy{at}", grade, 20 - age, 20))
    schedule = json.decode_saved<Schedule>(json.encode(schedule))
    entry = schedule.entries["perro"]
    eases.push(entry.progress.ease)
    expect entry.progress.ease == eases[0]
    expect entry.progress.repetitions == 0 and entry.due() == day(21)
  }
}

// Each reply comes in a run of its own, and the days are in any order.
test "a day's failures lower the ease once, however they're split among runs" (
  steps: [(Grade, Few, Few)],
) {
  var schedule = Schedule.new(), charged_days = Set<Int>()
  for at, (grade, asked, delay) in steps {
    before = schedule.entries.get("perro")?.progress else Progress.new()
    is_new_lapse = before.repetitions > 0 or schedule.is_due("perro", day(asked))
    _ = schedule.apply(review("{at}", grade, asked, asked + delay))
    schedule = json.decode_saved<Schedule>(json.encode(schedule))
    if sm2.is_pass(grade) { continue }

    entry = schedule.entries["perro"]
    expect entry.progress.repetitions == 0 and entry.due() == day(asked + delay + 1)
    is_charged = is_new_lapse and not charged_days.has(asked + delay)
    expect entry.progress.ease == if is_charged { before.after(grade).ease } else { before.ease }
    if entry.progress.ease < before.ease { charged_days.add(asked + delay) }
  }
}

test "a failure that finds the ease at its floor doesn't use up its day" {
  floor = [review("a", 0, 1, 1), review("b", 0, 2, 2), review("c", 0, 3, 3), review("d", 5, 4, 4)]
  expect after(floor).entries["perro"].progress.ease == 1.4
  expect after(floor + [review("e", 0, 2, 3)]).entries["perro"].progress.ease == 1.3
  expect after(floor + [review("e", 0, 1, 2)]).entries["perro"].progress.ease == 1.4
}

test "the same replies change nothing after a save" (steps: [(Few, Grade, Few, Few)]) {
  reviews = steps.map(((id, grade, asked, delay)) => review("{id}", grade, asked, asked + delay))
  once = after(reviews)
  var twice = json.decode_saved<Schedule>(json.encode(once))
  expect twice.apply_all(reviews).all(outcome => outcome is :already_applied)
  expect twice == once
}

test "a review of several cards does what a review of each would, and just once" (
  steps: [(Few, Few, List<(Few, Grade, Bool)>)],
) {
  var together = Schedule.new(), apart = Schedule.new()
  for at, (asked, delay, typed) in steps {
    marks =
      Map.of(typed, ((card, grade, is_in_deck)) => ("{card}", mark(grade, "{at}", is_in_deck)))
    whole = Review { ..review("{at}", 0, asked, asked + delay), marks }
    expect together.apply_all([whole, whole]) is [:applied(_), :already_applied]
    for front, one in marks {
      if not one.is_in_deck { continue }
      alone = Map.of_pairs([(front, one)])
      _ = apart.apply(Review { ..whole, message_id: "{at}.{front}", marks: alone })
    }
  }

  expect together.entries == apart.entries and together.applied.size == steps.size
}
