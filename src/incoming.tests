table Line | text: Str {
  field    | "Subject: perro\n"
  folded   | " gato\r\n"
  stray    | "no colon here\n"
  content  | "Content-Type: multipart/mixed; boundary=b\n"
  boundary | "--b\n--b--\n"
  blank    | "\n"
}

test "a message's whole header is what a parser of just the header finds" (
  lines: [Line],
  end: Text,
) {
  message = lines.map(line => line.text).join("") + end
  expect parse(message).whole_headers().raw == mime.Headers.parse(message).raw
}
