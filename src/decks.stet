// The learner's cards, which they keep in a CSV file.

import codec
import csv
import sha256
import unicode

const id_digits = 12

pub const empty_file = "front,back\n"

// A card is known by its front, so its back can be corrected without losing its progress. `id`
// stands for the front in mail headers.
pub data Card { id: Text, front: Text, back: Text }

pub type Deck { pub readonly id: Text, pub readonly cards_by_id: Map<Text, Card> }
  // A reply's tag leads to the card that it was written for.
  claim every id, card in @cards_by_id { card.id == id and id == card_id(@id, card.front) }

pub data BadLine { line: Int, flaw: Flaw }

pub table Flaw      | message: Str {
  no_header         | "the first line has to be front,back"
  blank_side        | "a card needs both a front and a back"
  control_character | "the card has a control character"
  repeated_front    | "an earlier card has the same front"
}

BadLine is Shown {
  fn text(self) -> Text { "line {@line}: {@flaw.message}" }
}

data Row { front: Text, back: Text }
Row is csv.Csv

// `deck_id` keeps apart the replies to two decks that have a word in common.
pub fn parse(deck_id: Str, text: Str) -> Deck {
  var cards_by_id = Map<Text, Card>()
  var reader = csv.named_reader(text, csv.guess_separator(text))
  reader.rename_columns(name => name.trim().lower_ascii())
  if not ["front", "back"].all(column => reader.names.has(column)) {
    fail BadLine { line: 1, flaw: :no_header }
  }

  while reader.next() {
    if reader.row.all(cell => cell.is_blank()) { continue }
    card = to_card(deck_id, reader.decode<Row>(), reader.line)
    if cards_by_id.has(card.id) { fail BadLine { line: reader.line, flaw: :repeated_front } }
    cards_by_id[card.id] = card
  }

  Deck { id: deck_id, cards_by_id }
}

pub fn Deck.find(self, front: Str) -> read Card? {
  claim (result is not none) == any _, listed in @cards_by_id { listed.front == front }

  card = try @cards_by_id.get(card_id(@id, front))
  if card.front == front { card } else { none }
}

fn to_card(deck_id: Str, row: Row, line: Int) -> Card {
  front = tidied(row.front)
  back = tidied(row.back)
  if front.is_empty() or back.is_empty() { fail BadLine { line, flaw: :blank_side } }
  if (front + back).bytes.any(byte => byte < 0x20 or byte == 0x7f) {
    fail BadLine { line, flaw: :control_character }
  }

  Card { id: card_id(deck_id, front), front, back }
}

fn card_id(deck_id: Str, front: Str) -> Text {
  codec.hex(sha256.sha256("{deck_id}\n{front}")).first_bytes(id_digits)
}

// An editor may respace a word or encode its accents another way, and it's still the same word.
fn tidied(cell: Str) -> Text { unicode.nfc(unicode.words(cell).join(" ")) }
