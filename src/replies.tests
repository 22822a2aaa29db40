import codec
import ./samples { html, january, multipart, plain }

const id_field = "Message-ID: <r1@example.org>\n"
const reply_field = "In-Reply-To: <vocab-2027-01-07-aaaa@example.com>\n"
const fields = id_field + reply_field

fn answer_of(message: Str) -> Answer? {
  :card(_, answer) = (try read(message)).content else return none
  answer
}

fn card_of(extra_fields: Str) -> Text? {
  :card(id, _) = (try read("{id_field}{extra_fields}\n4\n")).content else return none
  id
}

const picture = "Content-Type: image/gif\nContent-ID: <logo>\n\nGIF89a"

test "a plain reply is read" {
  expect read("{fields}Date: Thu, 7 Jan 2027 10:00:00 +0100\n\n4 easy\n\n> 2\n") == Reply {
    message_id: "r1@example.org",
    asked: january(7),
    sent: january(7).start_of_day() + 9h,
    content: :card("aaaa", Answer { grade: 4, note: "easy" }),
  }
}

test "the card is found by In-Reply-To, then References, then the subject" {
  references = "References: <vocab-2027-01-06-old@x>\n <vocab-2027-01-07-bbbb@x> <r0@x>\n"
  subject = "Subject: =?utf-8?Q?Re:_ni=C3=B1o_[vocab-2027-?=\n =?utf-8?Q?01-07-cccc]?=\n"
  expect card_of(subject + references + reply_field) == "aaaa"
  expect card_of(subject + references + "In-Reply-To: <r0@x>\n") == "bbbb"
  expect card_of(subject + "In-Reply-To: <replaced@x>\n") == "cccc"
  expect card_of("Subject: Lunch?\n") fails Unreadable.no_tag
}

test "text is decoded before quotations are looked for" {
  printable = "Content-Type: text/plain; charset=iso-8859-1\n"
    + "Content-Transfer-Encoding: quoted-printable\n"
  expect answer_of("{fields}{printable}\n=3E old =\n5\n3 ni=F1o\n")
    == Answer { grade: 3, note: "niño" }

  encoded = codec.base64("2\r\n\r\nOn Monday, Ann wrote:\r\n5\r\n")
  expect answer_of("{fields}Content-Transfer-Encoding: base64\n\n{encoded}\n")?.grade == 2
}

test "HTML and attachments aren't read if there's plain text" {
  page = html("5")
  file = "Content-Disposition: {each("inline", "attachment")}; filename=old.txt\n\n5"
  attached = "Content-Type: message/rfc822\n\nSubject: old\n\n5"
  expect answer_of(fields + multipart("alternative", ["\n1", page]))
    == Answer { grade: 1, note: "" }
  expect read(
    fields + multipart("mixed", ["\n> quoted", file, attached])
  ) fails answers.Unclear.no_own_text
  expect read(fields + multipart("mixed", [page, "\n5"])) fails Unreadable.no_readable_text
}

test "HTML makes no difference to plain text, however unclear that is" {
  page = each(html("5"), "Content-Transfer-Encoding: base64\n" + html("NAo*!N"))
  kind = each("alternative", "mixed")
  expect answer_of(fields + multipart(kind, [plain("1"), page])) == Answer { grade: 1, note: "" }
  expect read(fields + multipart(kind, [plain("five"), page])) fails answers.Unclear.no_grade
  expect read(
    fields + multipart(kind, [plain(each("", "> 4")), page])
  ) fails answers.Unclear.no_own_text
  expect read(
    fields + multipart(kind, ["Content-Transfer-Encoding: base64\n\nNAo*!N", page])
  ) fails Unreadable.damaged
  expect answer_of(fields + multipart("alternative", [page, plain("1")]))?.grade == 1
}

test "HTML is read if there's no plain text, whatever comes with it" {
  page = html("<div><b>4</b>, ni&ntilde;o</div>")
  disposition = "Content-Disposition: {each("inline", "attachment")}; filename=old\n"
  other = each(
    picture,
    "{disposition}\n5",
    disposition + html("5"),
    "Content-Type: message/rfc822\n\nSubject: old\n\n5",
  )

  message = each(
    fields + page,
    fields + multipart("alternative", [page]),
    fields + multipart("related", [page, other]),
    fields + multipart("mixed", [other, page]),
    fields + multipart("mixed", [multipart("related", [page, picture], "c"), other]),
  )

  expect answer_of(message) == Answer { grade: 4, note: "niño" }
}

test "an attached HTML file is never read" {
  disposition = each("attachment", "Attachment; filename=a", "inline; filename*=unknown''a")
  file = each(
    "Content-Disposition: {disposition}\n" + html("5"),
    "Content-Disposition: {disposition}\n" + multipart("related", [html("5")], "c"),
    "Content-Type: text/html; name=a.html\n\n5",
    "Content-Type: message/rfc822\n\n" + html("5"),
  )

  expect read(
    each(fields + file, fields + multipart("mixed", [picture, file]))
  ) fails Unreadable.no_readable_text
  expect answer_of(fields + multipart("mixed", [html("1"), file])) == Answer { grade: 1, note: "" }
}

table FileMark | field: Str {
  attachment   | "Content-Disposition: attachment\n"
  named        | "Content-Disposition: attachment; filename=old.mht\n"
  inline       | "Content-Disposition: inline; filename=old\n"
  undecodable  | "Content-Disposition: inline; filename*=unknown''a\n"
}

type Container = mixed | alternative | related
type Contents = plain | html | message | parts(Container, List<Contents>)

// Every text in it is an old grade.
fn old_part(contents: Contents, depth: Int) -> Text {
  match contents {
    :plain => "Content-Type: text/plain\n\n2: 0"
    :html => html("2: 0")
    :message => "Content-Type: message/rfc822\n\nSubject: old\n\n2: 0"
    :parts(container, inner) => {
      parts = (inner + [:plain]).map(part => old_part(part, depth + 1))
      multipart(container.name, parts.map(part => part[..]), "file{depth}.")
    }
  }
}

// Each step puts the message so far in a multipart, with a file before or after it.
test "attached files make no difference to a reply, whatever they hold and wherever they are" (
  steps: List<(Container, FileMark, Contents, Bool)>,
) {
  var body = each("Content-Type: text/plain\n\n1: 4" + "", html("1: 4"))
  for at, (container, mark, contents, is_before) in steps {
    file = mark.field + old_part(contents, 0)
    body =
      multipart(container.name, if is_before { [file, body] } else { [body, file] }, "own{at}.")
  }

  message = fields.replace("aaaa", "sheet-test") + body
  if mime.parse(message, mime.Limits {}).1 == [:too_deep] {
    expect read(message) fails Unreadable.damaged
  } else {
    expect read(message)?.content
      == :sheet("test", [Numbered { number: 1, answer: Answer { grade: 4, note: "" } }])
  }
}

fn reply_with_file(depth: Int) -> Text {
  var file = "\n0"
  for level in 0..depth { file = multipart("mixed", [file], "file{level}.") }
  fields + multipart("mixed", [FileMark.named.field + file, "\n4"])
}

test "a deep file gives no grade, and a reply that's nested over 100 deep is refused" {
  expect answer_of(reply_with_file(99)) == Answer { grade: 4, note: "" }
  expect read(reply_with_file(100)) fails Unreadable.damaged
}

test "a file that's shown inline doesn't hide the text around it" {
  file = each(FileMark.all).field + "\n0"
  expect answer_of(fields + multipart("mixed", [file, "\n4", file, "\neasy"]))
    == Answer { grade: 4, note: "easy" }
}

test "HTML is decoded before its tags are looked for" {
  latin = "Content-Type: text/html; charset=iso-8859-1\n"
  encoding = "Content-Transfer-Encoding: quoted-printable\n\n"
  expect answer_of("{fields}{latin}{encoding}=3Cblock=\nquote>5</blockquote>3 ni=F1o")
    == Answer { grade: 3, note: "niño" }
  expect read(
    "{fields}{latin}Content-Transfer-Encoding: base64\n\nNAo*!N\n"
  ) fails Unreadable.damaged
}

test "HTML that a picture splits is read as one text" {
  expect answer_of(fields + multipart("mixed", [html("4"), picture, html("easy")]))
    == Answer { grade: 4, note: "easy" }

  start = each("<blockquote>", "On Monday, Ann wrote:", "<!--", "<style>")
  expect read(
    fields + multipart("mixed", [html(start), picture, html("5")])
  ) fails answers.Unclear.no_own_text
}

test "what's quoted in HTML gives no grade and no note" {
  quotation = each(
    "<blockquote>5</blockquote>",
    "<div>&gt; 5</div>",
    "<div>On Monday,\n<b>Ann</b>&nbsp;wrote:</div>5",
    "<blockquote type=cite>On Monday, Ann wrote:<br></blockquote>5",
    "<div>5 Jan, Ann wrote:</div><blockquote>5</blockquote>",
    "<hr><div><b>From:</b> Ann<br>\n<b>Sent:</b> Monday</div><div>5</div>",
  )

  expect read(fields + html(quotation)) fails answers.Unclear.no_own_text
  expect answer_of(fields + html("2{quotation}Ann")) == Answer { grade: 2, note: "" }

  to_sheet = fields.replace("aaaa", "sheet-test")
  expect read(to_sheet + html("1: 2" + quotation.replace("5<", "2: 5<")))?.content
    == :sheet("test", [Numbered { number: 1, answer: Answer { grade: 2, note: "" } }])
}

table FromLabel   | text: Str | is_known: Bool {
  english         | "From"    | true
  capitals        | "FROM"    | true
  bold_capitals   | "*VON"    | true
  russian         | "От"      | true
  russian_capital | "ОТ"      | true
  turkish         | "Kimden"  | false
  chinese         | "寄件者"  | false
}

table Wrap | text: Str {
  name     | "Lee"
  address  | "<ann@example.org>"
  link     | "[mailto:ann@example.org]"
}

type Layout = plain | lines | paragraphs
type Above = nothing | blank | quotation | rule

// A message of these lines. A rule of dashes becomes an <hr>.
fn laid_out(lines: [Str], layout: Layout) -> Text {
  if layout is :plain { return "\n" + lines.join("\n") }
  tag = if layout is :paragraphs { "p" } else { "div" }
  blocks = lines.map(line => {
    if line == "---" { "<hr>" } else { "<{tag}>{line.replace("<", "&lt;")}<br></{tag}>" }
  })

  html(blocks.join(""), has_charset: false)
}

test "however an earlier reply's header is copied, its grades don't count" (wraps: List<Wrap>) {
  label = each(FromLabel.all)
  layout = each(Layout.all)
  above = each(Above.all)
  gap: List<Str> = match above {
    :nothing => []
    :blank => [""]
    :quotation => ["> (2) gato"]
    :rule => ["---"]
  }

  from = "{label.text}{each(": ", "：")}Ann"
  header = [from[..]] + wraps.map(wrap => wrap.text) + ["Sent: Thursday"]
  message = fields.replace("aaaa", "sheet-test")
    + laid_out(["2: 5"[..]] + gap + header + ["", "1: 0"], layout)

  if above is :rule or (label.is_known and layout is not :paragraphs) {
    expect read(message)?.content
      == :sheet("test", [Numbered { number: 2, answer: Answer { grade: 5, note: "" } }])
  } else if above is not :nothing or layout is :paragraphs {
    expect read(message) fails grade_lines.BadNumber { number: "1", .. }
  } else {
    // This is README.md's limit: an unknown header directly below a grade passes for its note.
    expect read(message)?.content is some(:sheet(_, [_, _]))
  }
}

test "a quotation goes on into the next part" {
  parts: [Str] = ["\nOn Monday, Ann wrote:", "Content-Type: image/png\n\nx", "\n5"]
  expect read(fields + multipart("mixed", parts)) fails answers.Unclear.no_own_text
}

test "a quoted or attached message isn't a joined one" {
  references = "References: <r0@x>\n"
  copied = each("Message-ID: <vocab-2027-01-07-aaaa@example.com>", "Message-Id:\n <r0@x>")
  expect not has_joined_message("{fields}{references}\n4\n\nFrom: Ann\n{copied}\n\n> 5\n")
  expect not has_joined_message("{fields}\n4\n\n> Message-ID: <r0@x>\n> 5\n")

  attached = "Content-Type: message/rfc822\n\nMessage-ID: <r0@x>\n\n5"
  expect not has_joined_message(fields + multipart("mixed", ["\n4", attached]))
  expect has_joined_message(
    fields + multipart("mixed", ["\n4", attached]) + "Message-ID: <r2@x>\n\n5"
  )
}

test "a header that's copied into HTML isn't a joined message" {
  copied = "Message-ID:{each(" ", "\n ")}&lt;vocab-2027-01-07-aaaa@example.com&gt;<br>\n"
  message = fields + html("4<blockquote>From: Ann<br>\n{copied}</blockquote>\n")
  expect not has_joined_message(message)
  expect has_joined_message(message + "Message-ID: <r2@x>\n\n5")
}

test "however a header is quoted in plain text, it isn't a joined message" {
  mark = each("> ", ">", ">> ", "  > ", "| ", "  ")
  id_line = "Message-ID:{each(" ", "\n{mark} ")}<r0@x>"
  rest = each("", "\n{mark}Subject: perro", "\n{mark}In-Reply-To: <r@x>\n{mark}\n{mark}5")
  below = each("", "Ann Lee\n", "2: 4\n", "Grade: 4\n", "\nSubject: dogs\n")
  expect not has_joined_message("{fields}\n4\n\n{mark}{id_line}{rest}\n{below}\n")
}

test "however a header is quoted in HTML, it isn't a joined message" {
  id = each("&lt;r0@x&gt;", "&#60;r0@x&#62;", "<b>&lt;r0@x&gt;</b>", `<a href="r0@x">r0@x</a>`)
  label = each("Message-ID: ", "Message-ID:&nbsp;", "<b>Message-ID:</b> ", "Message-ID:\n ")
  header = "{each("", "\n")}{label}{id}{each("", "<br>")}\nSubject: perro\n{each("", "\n5\n")}"
  expect not has_joined_message(fields + html("4<blockquote><pre>{header}</pre></blockquote>"))
}

test "a field that only looks like the start of a joined message isn't one" {
  unescaped = "4<blockquote>Message-ID: <r0@x>\nSubject: perro{each("", "\n")}</blockquote>\n"
  expect not has_joined_message(fields + html(unescaped))
  expect not has_joined_message("{fields}\n4\n\nX-Original-Message-ID: <r0@x>\nSubject: perro\n")
}

test "a damaged reply is refused" {
  expect read("{fields}Content-Transfer-Encoding: base64\n\nNAo*!N\n") fails Unreadable.damaged
  expect read(fields + multipart("mixed", ["\n4"]).trim_suffix("--b--\n")) fails Unreadable.damaged
}

test "a reply needs a Message-ID" {
  expect read("{each("", "Message-ID: <>\n")}{reply_field}\n4\n") fails Unreadable.no_message_id
}

test "a Message-ID is kept exactly, even if it looks a little like a flashcard's" {
  id = each("AbC@Example.org", "vocab-1@vocab.example", "re-vocab-2027-01-07-aaaa@example.org")
  expect read("Message-ID: <{id}>\n{reply_field}\n4\n")?.message_id == id
}

test "a reply is read, whatever its Message-ID adds to the flashcard's" (extra: List<u8>) {
  added = each("re-", ".1", "vocab-") + codec.hex(extra)
  tag = "vocab-2027-01-07-aaaa"
  id = each("{added}{tag}@example.org", "{tag}{added}@example.org", "{added}@{tag}")
  expect read("Message-ID: <{id}>\n{reply_field}\n4\n")?.message_id == id
}

test "an automatic reply is refused" {
  expect read("{fields}Auto-Submitted: auto-replied\n\n2 weeks away\n") fails Unreadable.automatic
  expect answer_of("{fields}Auto-Submitted: No\n\n2\n")?.grade == 2
}

test "a flashcard isn't a reply" {
  expect read("Message-ID: <vocab-2027-01-07-aaaa@example.com>\n\nQuestion: tres\n") is none
}

test "no header or body causes a panic" (header: List<u8>, body: List<u8>) {
  message =
    concat([fields, each("", "Content-Type: multipart/mixed; boundary=b\n"), header, "\n\n", body])
  _ = has_joined_message(message)
  _ = read(message) catch _ { return }
}

test "a reply to a sheet is read, even if its Message-ID is built from the sheet's" {
  tag = "vocab-2027-01-07-sheet-test"
  id = each("r1", "re-{tag}", "{tag}.1", "{tag}-re")
  numbered = Numbered { number: 3, answer: Answer { grade: 2, note: "" } }
  expect read("Message-ID: <{id}@x>\nIn-Reply-To: <{tag}@x>\n\n3: 2\n")?.content
    == :sheet("test", [numbered])
}
