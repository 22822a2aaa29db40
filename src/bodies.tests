import codec
import ./answers { Answer }
import ./grade_lines { Numbered }
import ./replies { answer_of, fields, read_reply }
import ./samples { html, multipart, plain }

const picture = "Content-Type: image/gif\nContent-ID: <logo>\n\nGIF89a"

test "text is decoded before quotations are looked for" {
  printable = "Content-Type: text/plain; charset=iso-8859-1\n"
    + "Content-Transfer-Encoding: quoted-printable\n"
  expect answer_of("{fields}{printable}\n=3E old =\n5\n3 ni=F1o\n")
    == Answer { grade: 3, note: "niño" }

  encoded = codec.base64("2\r\n\r\nOn Monday, Ann wrote:\r\n5\r\n")
  expect answer_of("{fields}Content-Transfer-Encoding: base64\n\n{encoded}\n")?.grade == 2
}

test "HTML and attachments aren't read if there's plain text" {
  page = html("5")
  file = "Content-Disposition: {each("inline", "attachment")}; filename=old.txt\n\n5"
  attached = "Content-Type: message/rfc822\n\nSubject: old\n\n5"
  expect answer_of(fields + multipart("alternative", ["\n1", page]))
    == Answer { grade: 1, note: "" }
  expect read_reply(
    fields + multipart("mixed", ["\n> quoted", file, attached])
  ) fails answers.Unclear.no_own_text
  expect read_reply(fields + multipart("mixed", [page, "\n5"])) fails Unreadable.no_readable_text
}

test "HTML makes no difference to plain text, however unclear that is" {
  page = each(html("5"), "Content-Transfer-Encoding: base64\n" + html("NAo*!N"))
  kind = each("alternative", "mixed")
  expect answer_of(fields + multipart(kind, [plain("1"), page])) == Answer { grade: 1, note: "" }
  expect read_reply(fields + multipart(kind, [plain("five"), page])) fails answers.Unclear.no_grade
  expect read_reply(
    fields + multipart(kind, [plain(each("", "> 4")), page])
  ) fails answers.Unclear.no_own_text
  expect read_reply(
    fields + multipart(kind, ["Content-Transfer-Encoding: base64\n\nNAo*!N", page])
  ) fails Unreadable.damaged
  expect answer_of(fields + multipart("alternative", [page, plain("1")]))?.grade == 1
}

test "HTML is read if there's no plain text, whatever comes with it" {
  page = html("<div><b>4</b>, ni&ntilde;o</div>")
  disposition = "Content-Disposition: {each("inline", "attachment")}; filename=old\n"
  other = each(
    picture,
    "{disposition}\n5",
    disposition + html("5"),
    "Content-Type: message/rfc822\n\nSubject: old\n\n5",
  )

  message = each(
    fields + page,
    fields + multipart("alternative", [page]),
    fields + multipart("related", [page, other]),
    fields + multipart("mixed", [other, page]),
    fields + multipart("mixed", [multipart("related", [page, picture], "c"), other]),
  )

  expect answer_of(message) == Answer { grade: 4, note: "niño" }
}

test "HTML is decoded before its tags are looked for" {
  latin = "Content-Type: text/html; charset=iso-8859-1\n"
  encoding = "Content-Transfer-Encoding: quoted-printable\n\n"
  expect answer_of("{fields}{latin}{encoding}=3Cblock=\nquote>5</blockquote>3 ni=F1o")
    == Answer { grade: 3, note: "niño" }
  expect read_reply(
    "{fields}{latin}Content-Transfer-Encoding: base64\n\nNAo*!N\n"
  ) fails Unreadable.damaged
}

test "HTML that a picture splits is read as one text" {
  expect answer_of(fields + multipart("mixed", [html("4"), picture, html("easy")]))
    == Answer { grade: 4, note: "easy" }

  start = each("<blockquote>", "On Monday, Ann wrote:", "<!--", "<style>")
  expect read_reply(
    fields + multipart("mixed", [html(start), picture, html("5")])
  ) fails answers.Unclear.no_own_text
}

test "a quotation goes on into the next part" {
  parts: [Str] = ["\nOn Monday, Ann wrote:", "Content-Type: image/png\n\nx", "\n5"]
  expect read_reply(fields + multipart("mixed", parts)) fails answers.Unclear.no_own_text
}

test "an attached HTML file is never read" {
  disposition = each("attachment", "Attachment; filename=a", "inline; filename*=unknown''a")
  file = each(
    "Content-Disposition: {disposition}\n" + html("5"),
    "Content-Disposition: {disposition}\n" + multipart("related", [html("5")], "c"),
    "Content-Type: text/html; name=a.html\n\n5",
    "Content-Type: message/rfc822\n\n" + html("5"),
  )

  expect read_reply(
    each(fields + file, fields + multipart("mixed", [picture, file]))
  ) fails Unreadable.no_readable_text
  expect answer_of(fields + multipart("mixed", [html("1"), file])) == Answer { grade: 1, note: "" }
}

table FileMark | field: Str {
  attachment   | "Content-Disposition: attachment\n"
  named        | "Content-Disposition: attachment; filename=old.mht\n"
  inline       | "Content-Disposition: inline; filename=old\n"
  undecodable  | "Content-Disposition: inline; filename*=unknown''a\n"
}

type Container = mixed | alternative | related
type Contents = plain | html | message | parts(Container, List<Contents>)

// Every text in it is an old grade.
fn old_part(contents: Contents, depth: Int) -> Text {
  match contents {
    :plain => "Content-Type: text/plain\n\n2: 0"
    :html => html("2: 0")
    :message => "Content-Type: message/rfc822\n\nSubject: old\n\n2: 0"
    :parts(container, inner) => {
      parts = (inner + [:plain]).map(part => old_part(part, depth + 1))
      multipart(container.name, parts.map(part => part[..]), "file{depth}.")
    }
  }
}

// Each step puts the message so far in a multipart, with a file before or after it.
test "attached files make no difference to a reply, whatever they hold and wherever they are" (
  steps: List<(Container, FileMark, Contents, Bool)>,
) {
  var body = each("Content-Type: text/plain\n\n1: 4" + "", html("1: 4"))
  for at, (container, mark, contents, is_before) in steps {
    file = mark.field + old_part(contents, 0)
    body =
      multipart(container.name, if is_before { [file, body] } else { [body, file] }, "own{at}.")
  }

  message = fields.replace("aaaa", "sheet-test") + body
  if mime.parse(message, mime.Limits {}).1 == [:too_deep] {
    expect read_reply(message) fails Unreadable.damaged
  } else {
    expect read_reply(message)?.content
      == :sheet("test", [Numbered { number: 1, answer: Answer { grade: 4, note: "" } }])
  }
}

fn reply_with_file(depth: Int) -> Text {
  var file = "\n0"
  for level in 0..depth { file = multipart("mixed", [file], "file{level}.") }
  fields + multipart("mixed", [FileMark.named.field + file, "\n4"])
}

test "a deep file gives no grade, and a reply that's nested over 100 deep is refused" {
  expect answer_of(reply_with_file(99)) == Answer { grade: 4, note: "" }
  expect read_reply(reply_with_file(100)) fails Unreadable.damaged
}

test "a file that's shown inline doesn't hide the text around it" {
  file = each(FileMark.all).field + "\n0"
  expect answer_of(fields + multipart("mixed", [file, "\n4", file, "\neasy"]))
    == Answer { grade: 4, note: "easy" }
}
