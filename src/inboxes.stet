// Sorts the messages of mailbox files into reviews to apply and problems to report.

import time { Date }
import zone { Zone }
import ./answers
import ./decks { Deck }
import ./grade_lines { BadNumber, Numbered }
import ./incoming { Mail }
import ./joined
import ./mbox
import ./replies { Reply }
import ./schedules { Mark, Review, Schedule }
import ./sheets { History }

// The learner's calendar, at the time of a run.
pub data Calendar { zone: Zone, today: Date }

// A message that wasn't understood.
pub data Problem { file: Text, line: Int, subject: Text, reason: Text }

table Mismatch  | message: Str {
  unknown_card  | "its card isn't in this deck"
  unknown_sheet | "it answers a sheet that this deck didn't write"
  future_day    | "it answers a flashcard for a day that hasn't come"
}

const joined_reason =
  "another message is joined to it, so save each by itself or in a real mbox file"

data DatedReview { sent: Moment?, review: Review }

pub type Inbox {
  dated: List<DatedReview>,
  pub readonly problems: List<Problem>,
  pub readonly seen_before: Int,
}

pub fn Inbox.new() -> Inbox { Inbox { dated: [], problems: [], seen_before: 0 } }

pub fn Inbox.add_mailbox(
  edit self,
  name: Str,
  file: [u8],
  deck: Deck,
  history: History,
  schedule: Schedule,
  calendar: Calendar,
) {
  // A single message gives at most one review, which is read from all of it as it was saved.
  claim if not mbox.is_mbox(name, file) { @dated.size <= (old @dated).size + 1 }
  claim before replies.read(mail) {
    mbox.is_mbox(name, file) or identical(mail, incoming.parse(mbox.only_message(file)))
  }

  claim if not mbox.is_mbox(name, file) and not mbox.only_message(file).is_empty() {
    Inbox.add_message called
  }

  mbox.each_message(name, file, message => {
    @add_message(name, message, deck, history, schedule, calendar)
  })
}

fn Inbox.add_message(
  edit self,
  name: Str,
  message: mbox.Message,
  deck: Deck,
  history: History,
  schedule: Schedule,
  calendar: Calendar,
) {
  spec parsed = incoming.parse(message.bytes)
  spec is_joined = joined.has_joined_message(parsed)
  spec is_repeat =
    incoming.message_id(parsed.whole_headers()) is some(seen) and schedule.applied.has(seen)
  claim (old @dated).is_prefix_of(@dated) and (old @problems).is_prefix_of(@problems)

  // A message is reviewed or reported, never both, unless it's just a repeat or our own mail.
  claim @dated.size + @problems.size - (old @dated).size - (old @problems).size
    == if not is_joined and (is_repeat or replies.read(parsed) returns none) { 0 } else { 1 }

  // Just the new replies that are understood and fit the deck become reviews.
  claim if not is_joined
      and not is_repeat
      and replies.read(parsed) returns some(reply)
      and fits(reply, deck, history, calendar) {
    @dated.size == (old @dated).size + 1
      and @dated.last() is some(added)
      and added.sent == reply.sent
      and is_review_of(added.review, reply, deck, history, calendar)
  } else {
    @dated.size == (old @dated).size
  }

  mail = incoming.parse(message.bytes)

  // Even a repeat, a flashcard or a sheet may have a new reply joined to it.
  if joined.has_joined_message(mail) {
    @problems.push(to_problem(name, message.line, mail, joined_reason))
    return
  }

  // This comes next, so that an old reply isn't reported once its card has left the deck.
  if incoming.message_id(mail.whole_headers()) is some(id) and schedule.applied.has(id) {
    @seen_before += 1
    return
  }

  @add_reply(mail, deck, history, calendar) catch e {
    reason: Text = match e {
      incoming.Unreadable(why) => why.message
      answers.Unclear(why) => why.message
      grade_lines.NoGradeLine(why) => "{why}"
      BadNumber(why) => "{why}"
      Mismatch(why) => why.message
    }

    @problems.push(to_problem(name, message.line, mail, reason))
  }
}

fn to_problem(file: Str, line: Int, mail: Mail, reason: Str) -> Problem {
  subject = mail.whole_headers().get_text("subject") else ""
  Problem { file, line, subject, reason }
}

// In the order that they were written, since a mailbox may have the newest first. The day that each
// counts from decides before its Date, which may be wrong. Those with no date come last.
pub fn Inbox.reviews(self) -> List<Review> {
  claim is_permutation(result, @dated.map(each => each.review))

  // No review is applied after one that counts from a later day.
  claim every at in 1..result.size { result[at - 1].answered <= result[at].answered }

  @dated
    .sorted_by(each => (each.review.answered, each.sent is none, each.sent else Moment.epoch()))
    .map(each => each.review)
}

fn Inbox.add_reply(edit self, mail: Mail, deck: Deck, history: History, calendar: Calendar) {
  reply = replies.read(mail) else return
  @dated.push(DatedReview { sent: reply.sent, review: to_review(reply, deck, history, calendar) })
}

spec fn fits(reply: Reply, deck: Deck, history: History, calendar: Calendar) -> Bool {
  reply.asked <= calendar.today and match reply.content {
    :card(id, _) => deck.cards_by_id.has(id)
    :sheet(id, numbered) => id == deck.id
      and history.by_day.get(reply.asked) is some(sheet)
      and are_on(sheet.fronts, numbered)
  }
}

// Each number is on the sheet, and no two name the same card.
spec fn are_on(fronts: [Text], numbered: [Numbered]) -> Bool {
  (every given in numbered { 1 <= given.number <= fronts.size }) and every at, given in numbered {
    every earlier in numbered[..at] { fronts[earlier.number - 1] != fronts[given.number - 1] }
  }
}

// The review has the reply's own id, cards and answers. It's counted from the reply's local date,
// or from the nearest day to that between the one it was asked and today, or from today if it has
// no date.
spec fn is_review_of(
  review: Review,
  reply: Reply,
  deck: Deck,
  history: History,
  calendar: Calendar,
) -> Bool {
  review.message_id == reply.message_id
    and are_marks_of(review.marks, reply, deck, history)
    and review.asked == reply.asked
    and review.asked <= review.answered <= calendar.today
    and match reply.sent {
      none => review.answered == calendar.today
      some(sent) =>
        is_nearest(review.answered, calendar.zone.to_local(sent).date, review.asked, calendar.today)
    }
}

spec fn are_marks_of(marks: Map<Text, Mark>, reply: Reply, deck: Deck, history: History) -> Bool {
  match reply.content {
    :card(id, answer) => deck.cards_by_id.get(id) is some(card)
      and marks.size == 1
      and marks.get(card.front) == Mark { answer, is_in_deck: true }
    :sheet(_, numbered) => history.by_day.get(reply.asked) is some(sheet)
      and follow_sheet(marks, numbered, sheet.fronts, deck)
  }
}

// Each answer goes to the card that had its number on the sheet, and no other card gets one.
spec fn follow_sheet(
  marks: Map<Text, Mark>,
  numbered: [Numbered],
  fronts: [Text],
  deck: Deck,
) -> Bool {
  marks.size == numbered.size and every given in numbered {
    fronts.get(given.number - 1) is some(front)
      and marks.get(front) is some(mark)
      and mark.answer == given.answer
      and mark.is_in_deck == (deck.find(front) is not none)
  }
}

spec fn is_nearest(day: Date, wanted: Date, first: Date, last: Date) -> Bool {
  day == if wanted < first { first } else if wanted > last { last } else { wanted }
}

fn to_review(reply: Reply, deck: Deck, history: History, calendar: Calendar) -> Review {
  claim succeeds == fits(reply, deck, history, calendar)
  claim if succeeds { is_review_of(result, reply, deck, history, calendar) }

  asked = reply.asked
  var marks = Map<Text, Mark>()
  match reply.content {
    :card(id, answer) => {
      card = deck.cards_by_id.get(id) else fail Mismatch.unknown_card
      marks[card.front] = Mark { answer, is_in_deck: true }
    }
    :sheet(id, numbered) => {
      if id != deck.id { fail Mismatch.unknown_sheet }
      sheet = history.by_day.get(asked) else fail Mismatch.unknown_sheet
      marks = sheet_marks(numbered, sheet.fronts, deck)
    }
  }

  if asked > calendar.today { fail Mismatch.future_day }

  // A reply was written between the day it was asked and today, whatever a wrong clock says.
  dated = reply.sent.map(sent => calendar.zone.to_local(sent).date) else calendar.today
  answered = max(asked, min(dated, calendar.today))
  Review { message_id: reply.message_id, asked, answered, marks }
}

fn sheet_marks(numbered: [Numbered], fronts: [Text], deck: Deck) -> Map<Text, Mark> {
  claim succeeds == are_on(fronts, numbered)
  claim if succeeds { follow_sheet(result, numbered, fronts, deck) }

  var marks = Map<Text, Mark>()
  for at, given in numbered {
    invariant every front, _ in marks {
      any done in 0..at { fronts.get(numbered[done].number - 1) == front }
    }

    if not 1 <= given.number <= fronts.size {
      fail BadNumber { number: "{given.number}", flaw: :not_on_sheet }
    }

    front = fronts[given.number - 1]
    if marks.has(front) { fail BadNumber { number: "{given.number}", flaw: :repeated } }
    marks[front] = Mark { answer: given.answer, is_in_deck: deck.find(front) is not none }
  }

  marks
}
