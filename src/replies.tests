import codec
import ./joined
import ./samples { html, january, multipart }

const id_field = "Message-ID: <r1@example.org>\n"
const reply_field = "In-Reply-To: <vocab-2027-01-07-aaaa@example.com>\n"
pub const fields = id_field + reply_field

pub fn read_reply(message: [u8]) -> Reply? { read(incoming.parse(message)) }

pub fn answer_of(message: Str) -> Answer? {
  :card(_, answer) = (try read_reply(message)).content else return none
  answer
}

fn card_of(extra_fields: Str) -> Text? {
  :card(id, _) = (try read_reply("{id_field}{extra_fields}\n4\n")).content else return none
  id
}

test "a plain reply is read" {
  expect read_reply("{fields}Date: Thu, 7 Jan 2027 10:00:00 +0100\n\n4 easy\n\n> 2\n") == Reply {
    message_id: "r1@example.org",
    asked: january(7),
    sent: january(7).start_of_day() + 9h,
    content: :card("aaaa", Answer { grade: 4, note: "easy" }),
  }
}

test "the card is found by In-Reply-To, then References, then the subject" {
  references = "References: <vocab-2027-01-06-old@x>\n <vocab-2027-01-07-bbbb@x> <r0@x>\n"
  subject = "Subject: =?utf-8?Q?Re:_ni=C3=B1o_[vocab-2027-?=\n =?utf-8?Q?01-07-cccc]?=\n"
  expect card_of(subject + references + reply_field) == "aaaa"
  expect card_of(subject + references + "In-Reply-To: <r0@x>\n") == "bbbb"
  expect card_of(subject + "In-Reply-To: <replaced@x>\n") == "cccc"
  expect card_of("Subject: Lunch?\n") fails Unreadable.no_tag
}

test "what's quoted in HTML gives no grade and no note" {
  quotation = each(
    "<blockquote>5</blockquote>",
    "<div>&gt; 5</div>",
    "<div>On Monday,\n<b>Ann</b>&nbsp;wrote:</div>5",
    "<blockquote type=cite>On Monday, Ann wrote:<br></blockquote>5",
    "<div>5 Jan, Ann wrote:</div><blockquote>5</blockquote>",
    "<hr><div><b>From:</b> Ann<br>\n<b>Sent:</b> Monday</div><div>5</div>",
  )

  expect read_reply(fields + html(quotation)) fails answers.Unclear.no_own_text
  expect answer_of(fields + html("2{quotation}Ann")) == Answer { grade: 2, note: "" }

  to_sheet = fields.replace("aaaa", "sheet-test")
  expect read_reply(to_sheet + html("1: 2" + quotation.replace("5<", "2: 5<")))?.content
    == :sheet("test", [Numbered { number: 1, answer: Answer { grade: 2, note: "" } }])
}

table FromLabel   | text: Str | is_known: Bool {
  english         | "From"    | true
  capitals        | "FROM"    | true
  bold_capitals   | "*VON"    | true
  russian         | "От"      | true
  russian_capital | "ОТ"      | true
  turkish         | "Kimden"  | false
  chinese         | "寄件者"  | false
}

table Wrap | text: Str {
  name     | "Lee"
  address  | "<ann@example.org>"
  link     | "[mailto:ann@example.org]"
}

type Layout = plain | lines | paragraphs
type Above = nothing | blank | quotation | rule

// A message of these lines. A rule of dashes becomes an <hr>.
fn laid_out(lines: [Str], layout: Layout) -> Text {
  if layout is :plain { return "\n" + lines.join("\n") }
  tag = if layout is :paragraphs { "p" } else { "div" }
  blocks = lines.map(line => {
    if line == "---" { "<hr>" } else { "<{tag}>{line.replace("<", "&lt;")}<br></{tag}>" }
  })

  html(blocks.join(""), has_charset: false)
}

test "however an earlier reply's header is copied, its grades don't count" (wraps: List<Wrap>) {
  label = each(FromLabel.all)
  layout = each(Layout.all)
  above = each(Above.all)
  gap: List<Str> = match above {
    :nothing => []
    :blank => [""]
    :quotation => ["> (2) gato"]
    :rule => ["---"]
  }

  from = "{label.text}{each(": ", "：")}Ann"
  header = [from[..]] + wraps.map(wrap => wrap.text) + ["Sent: Thursday"]
  message = fields.replace("aaaa", "sheet-test")
    + laid_out(["2: 5"[..]] + gap + header + ["", "1: 0"], layout)

  if above is :rule or (label.is_known and layout is not :paragraphs) {
    expect read_reply(message)?.content
      == :sheet("test", [Numbered { number: 2, answer: Answer { grade: 5, note: "" } }])
  } else if above is not :nothing or layout is :paragraphs {
    expect read_reply(message) fails grade_lines.BadNumber { number: "1", .. }
  } else {
    // This is README.md's limit: an unknown header directly below a grade passes for its note.
    expect read_reply(message)?.content is some(:sheet(_, [_, _]))
  }
}

test "a damaged reply is refused" {
  expect read_reply(
    "{fields}Content-Transfer-Encoding: base64\n\nNAo*!N\n"
  ) fails Unreadable.damaged
  expect read_reply(
    fields + multipart("mixed", ["\n4"]).trim_suffix("--b--\n")
  ) fails Unreadable.damaged
}

test "a reply needs a Message-ID" {
  expect read_reply(
    "{each("", "Message-ID: <>\n")}{reply_field}\n4\n"
  ) fails Unreadable.no_message_id
}

test "a Message-ID is kept exactly, even if it looks a little like a flashcard's" {
  id = each("AbC@Example.org", "vocab-1@vocab.example", "re-vocab-2027-01-07-aaaa@example.org")
  expect read_reply("Message-ID: <{id}>\n{reply_field}\n4\n")?.message_id == id
}

test "a reply is read, whatever its Message-ID adds to the flashcard's" (extra: List<u8>) {
  added = each("re-", ".1", "vocab-") + codec.hex(extra)
  tag = "vocab-2027-01-07-aaaa"
  id = each("{added}{tag}@example.org", "{tag}{added}@example.org", "{added}@{tag}")
  expect read_reply("Message-ID: <{id}>\n{reply_field}\n4\n")?.message_id == id
}

test "an automatic reply is refused" {
  expect read_reply(
    "{fields}Auto-Submitted: auto-replied\n\n2 weeks away\n"
  ) fails Unreadable.automatic
  expect answer_of("{fields}Auto-Submitted: No\n\n2\n")?.grade == 2
}

test "a flashcard isn't a reply" {
  expect read_reply("Message-ID: <vocab-2027-01-07-aaaa@example.com>\n\nQuestion: tres\n") is none
}

test "no header or body causes a panic" (header: List<u8>, body: List<u8>) {
  message =
    concat([fields, each("", "Content-Type: multipart/mixed; boundary=b\n"), header, "\n\n", body])
  _ = joined.has_joined_message(incoming.parse(message))
  _ = read_reply(message) catch _ { return }
}

test "a reply to a sheet is read, even if its Message-ID is built from the sheet's" {
  tag = "vocab-2027-01-07-sheet-test"
  id = each("r1", "re-{tag}", "{tag}.1", "{tag}-re")
  numbered = Numbered { number: 3, answer: Answer { grade: 2, note: "" } }
  expect read_reply("Message-ID: <{id}@x>\nIn-Reply-To: <{tag}@x>\n\n3: 2\n")?.content
    == :sheet("test", [numbered])
}
