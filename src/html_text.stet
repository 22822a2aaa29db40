// Turns the HTML of a reply into the text that a plain reply would have had.

import html

// What an <hr> becomes.
const dashes = "---"

// What an element does to the text in and around it.
type Role =
  | inline
  | line_break
  | cell
  | block
  | rule
  | paragraph
  | preformatted
  | quotation
  | hidden

table role_of(name: Str) -> Role {
  "br"                                => :line_break
  "td" or "th"                        => :cell
  "p"                                 => :paragraph
  "pre"                               => :preformatted
  "blockquote"                        => :quotation
  "hr"                                => :rule
  "div" or "html" or "body" or "center" or "address" => :block
  "h1" or "h2" or "h3" or "h4" or "h5" or "h6" or "hgroup" => :block
  "ul" or "ol" or "li" or "dl" or "dt" or "dd" or "dir" or "menu" => :block
  "table" or "caption" or "thead" or "tbody" or "tfoot" or "tr" => :block
  "article" or "aside" or "footer" or "header" or "main" or "nav" or "search" or "section" => :block
  "details" or "summary" or "dialog" or "figure" or "figcaption" => :block
  "form" or "fieldset" or "legend" or "listing" or "plaintext" or "xmp" => :block
  "title" or "style" or "script" or "svg" or "template" => :hidden
  "iframe" or "noframes" or "noembed" => :hidden
  else                                => :inline
}

// A quotation's lines are marked with ">". Lines may have spaces at their ends, and several blank
// ones may stand for one.
pub fn read(source: Str) -> Text {
  var page = Page {}
  for token in html.tokenizer(source) { page.add(token) }
  page.end_line_with_text()
  page.lines.join("\n")
}

type Page {
  lines: List<Text> = [],
  line: Text = "",  // The one that hasn't ended yet.
  is_in_paragraph: Bool = false,
  quotation_depth: Size = 0,
  pre_depth: Size = 0,
  is_after_pre_tag: Bool = false,

  // The outermost hidden element that's open, and how many of that name are.
  hidden_name: Text = "",
  hidden_depth: Size = 0,
}

// Whether `written` has nothing more than `source` but spaces and a quotation's mark.
spec fn adds_no_text(written: Str, source: Str) -> Bool {
  written == source or written == source + " " or written == "> " + source
}

fn Page.add(edit self, token: html.Token) {
  spec done = (old @lines).size
  claim (old @lines).is_prefix_of(@lines)

  // A tag or a comment may end the line or add a space, but never adds text, apart from the line of
  // dashes that an <hr> draws.
  spec is_rule = old @hidden_depth == 0 and token is :start(hr) and hr.name == "hr"
  claim if token is not :text(_) {
    every line in @lines[done..] + [@line] {
      line.is_empty() or adds_no_text(line, old @line) or (is_rule and line is "---" | "> ---")
    }
  }

  claim if is_rule and old @quotation_depth == 0 { @lines.last() == "---" and @line.is_empty() }

  // Nothing at all is added from the start of a title, a style or a script until an end tag of the
  // same name.
  claim if old @hidden_depth == 0
      and token is :start(hiding)
      and hiding.name is "title" | "style" | "script"
      and not (hiding.foreign and hiding.is_self_closing) {
    @hidden_depth > 0 and @hidden_name == hiding.name
  }

  claim if old @hidden_depth > 0 {
    @lines.size == done
      and @line == old @line
      and @hidden_name == old @hidden_name
      and (@hidden_depth > 0 or token == :end(@hidden_name))
  }

  // Text in a blockquote only ever ends up on a quoted line.
  claim if old @hidden_depth == 0 and token is :start(quote) and quote.name == "blockquote" {
    @quotation_depth == old @quotation_depth + 1
  }

  claim if old @quotation_depth > 0 {
    every line in @lines[done..] { line.is_empty() or line.starts_with(">") }
  }

  claim if @quotation_depth < old @quotation_depth {
    token == :end("blockquote")
      and @quotation_depth == old @quotation_depth - 1
      and @line.is_empty()
  }

  if @hidden_depth > 0 { return @skip(token) }
  match token {
    :start(tag) => @open(tag)
    :end(name) => @close(name)
    :text(text) => @add_text(if @is_after_pre_tag { text.trim_prefix("\n") } else { text })
    :comment(_) => {}
  }

  @is_after_pre_tag = token is :start(started) and role_of(started.name) is :preformatted
}

fn Page.skip(edit self, token: html.Token) {
  if token is :start(tag) and tag.name == @hidden_name and has_contents(tag) { @hidden_depth += 1 }
  if token is :end(name) and name == @hidden_name { @hidden_depth -= 1 }
}

// A final slash only closes a tag in SVG or MathML, so a style sheet may follow `<style/>`.
fn has_contents(tag: html.Tag) -> Bool {
  not (tag.is_self_closing and (tag.foreign or tag.name == "svg"))
}

fn Page.open(edit self, tag: html.Tag) {
  role = role_of(tag.name)
  @separate(role)
  if role is :rule {
    @line = dashes
    @end_line()
  }

  if role is :paragraph { @is_in_paragraph = true }
  if role is :quotation { @quotation_depth += 1 }
  if role is :preformatted { @pre_depth += 1 }
  if role is :hidden and has_contents(tag) {
    @hidden_name = tag.name
    @hidden_depth = 1
  }
}

fn Page.close(edit self, name: Str) {
  role = role_of(name)
  @separate(role)
  if role is :quotation and @quotation_depth > 0 { @quotation_depth -= 1 }
  if role is :preformatted and @pre_depth > 0 { @pre_depth -= 1 }
}

// An element's start and its end do the same to the line that they're on.
fn Page.separate(edit self, role: Role) {
  match role {
    :inline | :hidden => {}
    :line_break => @end_line()
    :cell => @add_space()
    :block | :rule | :paragraph | :preformatted | :quotation => {
      @end_line_with_text()

      // `</p>` may be left out, so any block ends a paragraph.
      if role is :paragraph or @is_in_paragraph { @lines.push("") }
      @is_in_paragraph = false
    }
  }
}

fn Page.add_text(edit self, text: Str) {
  for c in text.chars {
    if @pre_depth > 0 and c == '\n' {
      @end_line()
    } else if @pre_depth == 0 and c is ' ' | '\t' | '\n' | '\r' | '\u{c}' {
      @add_space()
    } else {
      @line.push_char(c)
    }
  }
}

fn Page.add_space(edit self) {
  if not @line.is_empty() and not @line.ends_with(" ") { @line.push(' ') }
}

fn Page.end_line_with_text(edit self) {
  if not @line.is_empty() { @end_line() }
}

fn Page.end_line(edit self) {
  line = replace(edit @line, "")
  @lines.push(if @quotation_depth > 0 { "> " + line } else { line })
}
