import ./quoting

// The lines as a reply's reader sees them, with one blank line for each run of them.
fn shown(source: Str) -> Text {
  var lines = List<Str>()
  text = read(source)
  for line in quoting.trimmed_lines(text) {
    if not line.is_empty() or lines.last() != "" { lines.push(line) }
  }

  lines.join("|")
}

test "a break ends a line, even an empty one" {
  br = each("<br>", "<BR/>", "<br clear=all>", "</br>")
  expect shown("4{br}easy{br}{br}Ann") == "4|easy||Ann"
  expect shown("<div>4</div>{br}Ann") == "4||Ann"
}

test "a block ends a line only if it has text" {
  name = each("div", "DIV", "li", "ul", "tr", "table", "h1", "dd", "section", "center", "pre")
  expect shown("a<{name}>b</{name}>c") == "a|b|c"
  expect shown("a<{name}></{name}><{name}>b<br></{name}>c") == "a|b|c"
  expect shown("<div>a</div>\n<div>\n  <div> b </div>\n</div><div>c") == "a|b|c"
}

test "an hr is a rule of dashes" {
  hr = each("<hr>", "<HR/>", `<hr style="width:98%"></hr>`)
  expect shown("a{hr}b") == "a|---|b"
  expect shown("<blockquote>a{hr}b</blockquote>4") == "> a|> ---|> b|4"
  expect shown("<template>{hr}</template><!-- {hr} -->4") == "4"
}

test "a paragraph has a blank line above and below, even with no end tag" {
  expect shown("a<p>b<br>c</p>d") == "a||b|c||d"
  expect shown("a<p>b<p>c") == "a||b||c"
  expect shown("a<div><p>b</div><div>c</div>d") == "a||b||c|d"
}

test "a line of only a break or a hard space is blank" {
  blank = each("<br>", " <b><br></b> ", "&nbsp;", "&#160; \u{a0}", "&nbsp;<br>")
  expect shown("<div>4</div><div>{blank}</div><div>Ann</div>") == "4||Ann"
}

test "a row's cells are on one line, and don't run together" {
  expect shown("<table><tr><th>1:</th><td>4</td><td>easy<tr><td>1<td>2</table>") == "1: 4 easy|1 2"
}

test "the source's spacing is one space, except in pre" {
  expect read("\n 4,\r\n\r\n\tvery <b> </b>  easy") == "4, very easy"
  expect shown("<pre>1: 4\r\n<b>2:  3\n\n</b>Ann</pre>a\nb") == "1: 4|2:  3||Ann|a b"
  expect shown("4<pre>\neasy</pre><pre>\n\nAnn</pre>") == "4|easy||Ann"
  expect shown("</pre>a\nb<pre><pre>c</pre>d\ne") == "a b|c|d|e"
}

test "other tags add nothing" {
  tag = each(
    "<b></b>",
    `<span style="margin: 0">`,
    `<a href="https://example.org/5" title='a > 5'>`,
    `<img src="cid:1" alt="1">`,
    "<o:p></o:p>",
    "<svg><svg/><svg></svg><text>5</text></svg>",
    "<svg/>",
  )

  expect read("ni{tag}ño") == "niño"
  expect shown(`<ol start="3"><li value="5">a<li>b</ol>`) == "a|b"
}

test "references become their characters, once" {
  expect read("&ntilde;&#241;&#xF1; &amp;lt; &lt;b&gt; R&D <3") == "ñññ &lt; <b> R&D <3"
}

test "comments, titles, styles and scripts aren't text" {
  hidden = each(
    "<!-- 5 > <br> -->",
    "<!--[if mso]><p>5</p><![endif]-->",
    "<!DOCTYPE html><?xml 5?>",
    "<title>5</title>",
    "<STYLE>\n5\np > b \{ margin: 0 }</STYLE >",
    "<style/>5</style>",
    `<script>5 < 6; "</style><p>5"</script>`,
    "<math><style><style>5</style>5</style><title/></math>",
    "<template><template>5</template><p>5</p></template>",
    "<iframe><b>5</b></iframe><noframes><!-- 5 --></noframes><noembed><b></noembed>",
  )

  expect read("a{hidden}b") == "ab"
}

test "markup that's cut off isn't text" {
  expect read("4{each("<!-- 5", "<style>5", "<script>5", "<title>5", `<a href="5`, "<b 5")}") == "4"
}

test "every line of a blockquote is quoted" {
  expect shown("4<BLOCKQUOTE type=cite>a<br>b<p>c</p><pre>d\ne</pre></blockquote>Ann")
    == "4|> a|> b||> c||> d|> e|Ann"
  expect shown("<blockquote>a<blockquote>b</blockquote>c</blockquote>4") == "> a|> b|> c|4"
}

test "a quotation lasts until its own end tag" {
  expect shown("</blockquote>4<blockquote/>5") == "4|> 5"
  false_end = each(
    "<!-- </blockquote> -->",
    "<style></blockquote></style>",
    "<template></blockquote></template>",
    `<a title="</blockquote>">`,
    "</div></body></html>",
  )

  expect shown("<div><blockquote>{false_end}5") == "> 5"
}

// Each word is named for whether it may be read.
type Node = word | line_feed | line_break | comment(List<Node>) | element(Element, List<Node>)

type Element = div | p | pre | li | td | b | blockquote | style | script | title

fn source_of(nodes: [Node], word: Str) -> Text {
  nodes
    .map(node => match node {
      :word => " {word} "
      :line_feed => "\n"
      :line_break => "<br>"
      :comment(inner) => "<!-- {raw_source_of(inner, "--")} -->"
      :element(element, inner) => {
        name = element.name
        contents = match element {
          :style | :script | :title => raw_source_of(inner, name)
          :blockquote => source_of(inner, if word == "own" { "quoted" } else { word })
          else => source_of(inner, word)
        }

        "<{name} class=hidden>{contents}</{name}>"
      }
    })
    .join("")
}

// These can't be nested, so the inner ones are spoiled.
fn raw_source_of(nodes: [Node], ending: Str) -> Text {
  source_of(nodes, "hidden").replace(ending, "hidden")
}

test "however elements are nested, new text is just the learner's words" (nodes: List<Node>) {
  source = source_of(nodes, "own")
  text = read(source)
  own = quoting.own_text(text).lines.join(" ")
  expect own.words().all(word => word == "own") and own.count("own") == source.count("own")
  expect not text.contains("hidden") and text.count("quoted") == source.count("quoted")
}

test "no source causes a panic" (source: Text) { _ = read(source) }
