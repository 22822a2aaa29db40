import csv

fn sides(text: Str) -> List<Text> {
  parse("deck", text).cards_by_id.map((_, card) => "{card.front}={card.back}")
}

fn only_id(deck_id: Str, row: Str) -> Text {
  parse(deck_id, "front,back\n{row}").cards_by_id.keys()[0]
}

test "cards are read in order" {
  expect sides("front,back\nperro,dog\n\n,\n\"sí,\n claro\", of course \n")
    == ["perro=dog", "sí, claro=of course"]
  expect sides(empty_file).is_empty()
}

test "a spreadsheet's file is read" {
  expect sides("\u{feff}Back;Front;Lesson\r\ndog;perro;1\r\n") == ["perro=dog"]
}

test "a card's id depends on its deck and its front alone" {
  expect only_id("a", "café,coffee") == only_id("a", " cafe\u{301} ,a coffee")
  expect only_id("a", "café,coffee") != only_id("a", "cafe,coffee")
  expect only_id("a", "café,coffee") != only_id("b", "café,coffee")
}

test "a bad line is refused, with its number" {
  expect sides("front,back\na,1\nb, \n") fails BadLine { line: 3, flaw: :blank_side }
  expect sides("front,back\n ,1\n") fails BadLine { line: 2, flaw: :blank_side }
  expect sides("front,back\na{each("\u{1b}", "\u{7f}")},1\n") fails BadLine {
    line: 2,
    flaw: :control_character,
  }

  expect sides("front,back\na,1\nb,2\n a,3\n") fails BadLine { line: 4, flaw: :repeated_front }
  expect sides("front,back\na,1,2\n") fails csv.ParseError { line: 2, .. }
  expect sides(each("", "perro,dog\n")) fails BadLine { line: 1, flaw: :no_header }
}
