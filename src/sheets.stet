// A sheet is one day's cards, numbered, in a single email.

import error
import json { Json }
import time { Date }
import unicode
import ./decks { Deck }
import ./outgoing { Addresses }
import ./schedules { Schedule }
import ./tags { Tag }

const instructions = """
  Recall the answers, and scroll down to check them. Then reply with a line for
  each card, above anything else: its number, a colon, a grade and any note,
  as in "3: 2, not pero". A card that you skip stays due.
  """

pub type CardLimit = Int where 1 <= it <= 500
pub type NewLimit = Int where 0 <= it <= 500

// The most cards that a sheet may have, and how many of those may be new.
pub data Limits { cards: CardLimit, new: NewLimit } where new <= cards

pub Limits is Json

// Number 1 is the first front, and the last `new_count` had never been graded. `waiting` counts the
// cards that the limits left off.
pub data Sheet { fronts: List<Text>, new_count: Size, waiting: Size } where new_count <= fronts.size

pub Sheet is Json

// Every sheet that has been numbered. A reply to one may come at any time, so none is dropped.
pub type History { pub readonly by_day: Map<Date, Sheet> }

pub History is Json { is_saved = true }

pub fn History.new() -> History { History { by_day: Map() } }

// Each earlier sheet is still there, with the same card at each number.
pub spec fn keeps_sheets(before: History, after: History) -> Bool {
  every day, sheet in before.by_day { after.by_day.get(day) == sheet }
}

// Returns the sheet that today still needs, if any. `limits` is none while sheets are off.
pub fn History.next_sheet(
  edit self,
  deck: Deck,
  schedule: Schedule,
  limits: Limits?,
  today: Date,
) -> Sheet? {
  claim keeps_sheets(old self, self)
  claim if result is some(sheet) { @by_day.get(today) == sheet } else { identical(self, old self) }
  claim if schedule.sheet_days.has(today) { result is none }
  claim if result is some(sheet) and not (old @by_day).has(today) {
    not sheet.fronts.is_empty() and limits is some(set) and is_within(sheet, set, schedule)
  }

  // A day that has had no sheet gets the one that was numbered, or else the cards that are chosen.
  claim if not schedule.sheet_days.has(today) {
    if (old @by_day).get(today) is some(numbered) {
      result == numbered
    } else if limits is some(set) and not choose(deck, schedule, set, today).fronts.is_empty() {
      result == choose(deck, schedule, set, today)
    } else {
      result is none
    }
  }

  if schedule.sheet_days.has(today) { return none }

  // A run stopped after numbering this sheet, and the learner may have it already.
  if @by_day.get(today) is some(unfinished) { return unfinished }

  sheet = choose(deck, schedule, try limits, today)
  if sheet.fronts.is_empty() { return none }
  @by_day[today] = sheet
  sheet
}

fn choose(deck: Deck, schedule: Schedule, limits: Limits, today: Date) -> Sheet {
  claim is_within(result, limits, schedule)
  claim every front in result.fronts { is_wanted(front, deck, schedule, today) }

  // The graded cards come first, earliest due day first.
  spec review_count = result.fronts.size - result.new_count
  claim every at, front in result.fronts { schedule.entries.has(front) == (at < review_count) }
  claim every at in 1..review_count {
    due_day(schedule, result.fronts[at - 1], today) <= due_day(schedule, result.fronts[at], today)
  }

  // A card is left off only by a limit, and a new card never takes a graded one's place.
  claim every _, card in deck.cards_by_id {
    if schedule.needs_writing(card.front, today) and not result.fronts.has(card.front) {
      if schedule.entries.has(card.front) {
        review_count == limits.cards
      } else {
        result.fronts.size == limits.cards or result.new_count == limits.new
      }
    }
  }

  wanted = deck.cards_by_id.values()
    .map(card => card.front)
    .filter(front => schedule.needs_writing(front, today))

  // The sort is stable, so ties stay in the word list's order.
  graded = wanted
    .filter(front => schedule.entries.has(front))
    .sorted_by(front => due_day(schedule, front, today))
  ungraded = wanted.filter(front => not schedule.entries.has(front))

  reviews = graded.first_items(limits.cards)
  new = ungraded.first_items(min(limits.new, limits.cards - reviews.size))
  prove reviews.count(front => not schedule.entries.has(front)) == 0
  prove every front in wanted { is_wanted(front, deck, schedule, today) }
  Sheet {
    fronts: reviews + new,
    new_count: new.size,
    waiting: (graded.size - reviews.size) + (ungraded.size - new.size),
  }
}

// The day on which a due card became due. A new one is due at once.
fn due_day(schedule: Schedule, front: Str, today: Date) -> Date {
  schedule.entries.get(front)?.due() else today
}

pub spec fn is_within(sheet: Sheet, limits: Limits, schedule: Schedule) -> Bool {
  sheet.fronts.size <= limits.cards
    and sheet.fronts.count(front => not schedule.entries.has(front)) <= limits.new
}

spec fn is_wanted(front: Text, deck: Deck, schedule: Schedule, today: Date) -> Bool {
  schedule.is_due(front, today)
    and schedule.last_written.get(front) != today
    and any _, card in deck.cards_by_id { card.front == front }
}

// Each number is in parentheses, so that no line can pass for a grade line even if a mail program
// copies it into a reply with no quotation marks.
pub fn Sheet.write(
  self,
  deck: Deck,
  schedule: Schedule,
  addresses: Addresses,
  day: Date,
  now: Moment,
) -> (Tag, Text) {
  claim if succeeds { result.0.day == day and result.0.topic == :sheet(deck.id) }

  tag = Tag { topic: :sheet(deck.id), day }
  if not tag.is_usable() {
    fail error.other("the deck_id in settings.json can't name a sheet")
  }

  var questions = "", answers = ""
  for at, front in @fronts {
    // A sheet that's finished after a crash keeps its cards, whatever has happened to the list.
    back = deck.find(front)?.back else "(it has left the deck)"
    note = unicode.words(schedule.note(front)).join(" ")
    note_text = if note.is_empty() { "" } else { "  [Your note: {note}]" }
    questions.add("({at + 1}) {front}\n")
    answers.add("({at + 1}) {front} = {back}{note_text}\n")
  }

  gap = "\n".repeat(outgoing.gap_lines)
  body = "{instructions}\n\n{outgoing.grade_scale}\n\n{questions}{gap}{answers}"
  (tag, outgoing.compose(tag, "Your sheet", body, addresses, now))
}
