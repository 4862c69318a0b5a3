// Puts a Writer's rules among what else a draft has, as plain text, Markdown or XML.
import random { Rng }
import ../drawn { pick }
import ./writer { Writer }

const sentences: List<Text> = [
  "Note that this is prose",
  "It holds if x == y (see below), or \"so",
  "3.1.  Syntax",
  "Example",
]

// These are plainly not ABNF, however far they're indented.
const paragraphs: List<Text> = [
  "Figure 1: Syntax",
  "Figure 12",
  "Table 3 - Names (a / b)",
  "where:",
  "Note: x-1 has no limit",
  "A client sends a and\nthen waits for rfc.",
  "The \"a;\nb\" form of <a> is\nobsolete (see [RFC1]).  It goes; so be it",
  "o  Page is\n   optional.",
]

// None of these is ABNF, or begins a rule.
const other_lines: List<Text> = [
  "<CODE ENDS>", "b := \"y\"", "+----+", "GET /a?b HTTP/1.1", "Host: a", "a, b", "a | b", "50%",
]

const not_rules_in_xml: List<Text> = [
  "<t>It's prose, where\n   x = 1</t>",
  "<!-- <artwork>\nx = 1\n</artwork> -->",
  "<artwork>\n                    Client     Server\n</artwork>",
  "<artwork>   Client</artwork>",
  "<artwork src=\"a.svg\"/>\nx = 1",
  "<sourcecode name=\"a>b\"\n  type = \"c\">\nx = 1\n</sourcecode>",
]

// What can come before and after some code in XML, without changing it.
const markup_in_code: List<(Text, Text)> = [
  ("<!-- a > b -->", ""),
  (`<?rfc needLines="4"?>`, ""),
  (`<iref item="a > b" subitem='"'/>`, ""),
  ("<x:ref>", "</x:ref>"),
  (`<xref target="artwork"><em>`, "</em></xref >"),
]

const xml_openings: List<Text> = [
  `<?xml version="1.0"?><rfc>`,
  "<rfc>",
  "<!-- Tea --> <rfc>",
  `<?rfc toc="yes"?><rfc>`,
  `<!DOCTYPE rfc [ <!ENTITY nbsp "&#160;"> ]><rfc>`,
]

pub const other_languages: List<Text> = [
  "python", "c++", "C#", "md", "go", "ebnf", "RBNF", "text/javascript", "http-message",
]

const list_markers: List<Text> = ["- ", "* ", "+ ", "1. ", "12) ", "-\t", "-   ", "  - ", "1. - "]

// These would change the rules, hide them or join them, if they were read.
const foreign_lines: List<Text> = [
  `a = "Internet-Draft"`,
  `rfc =/ "x"`,
  "my_key = 1",
  "x-1=2",
  "    / a",
  "[[author]]",
  "",
  "\x0c",
  "Wu      [Page 1]",
  "<rfc>",
  "```",
  "~~~ abnf",
  "```python",
  "- ```",
  "%%%",
  "+++",
  " %%%",
  "++++",
]

pub type Format = plain | markdown | xml

// Returns the draft's text, with at least three definitions.
pub fn draft(edit writer: Writer, format: Format) -> Text {
  if format is :xml { writer.lines.push(pick(edit writer.rng, xml_openings)) }

  for _ in 0..3 {
    match format {
      :plain => add_plain_section(edit writer)
      :markdown => add_markdown_section(edit writer)
      :xml => add_xml_section(edit writer)
    }
  }

  if format is :xml { writer.add("</rfc>") }
  writer.lines.join(pick(edit writer.rng, ["\n", "\r\n"]))
}

fn add_plain_section(edit writer: Writer) {
  indent = pick(edit writer.rng, [0, 3, 6])
  writer.rules(indent)

  // A sentence that's indented as far as the last rule's right side could be more of that rule.
  columns = writer.written[writer.written.size - 1].columns
  var deepest = min(columns.equals + 1, columns.right_side - 1)

  // English straight under a line that isn't indented would be one paragraph with it.
  if writer.broken != writer.written.size - 1 and writer.one_in(3) {
    text_indent = writer.rng.below(indent + 1)
    for line in pick(edit writer.rng, paragraphs + other_lines).lines() {
      writer.add_line(text_indent, line)
    }
  }

  if writer.one_in(3) {
    // A page break hides whether there was a blank line, so a heading can't be indented further.
    writer.page_break()
    deepest = indent
  } else {
    writer.lines.push("")
  }

  if writer.one_in(2) {
    paragraph_indent = writer.rng.below(40)
    for line in pick(edit writer.rng, paragraphs).lines() {
      writer.add_line(paragraph_indent, line)
    }

    writer.lines.push("")
  }

  prose_indent = writer.rng.below(deepest + 1)
  for _ in 0..writer.rng.below(3) {
    writer.add_line(prose_indent, pick(edit writer.rng, sentences))
  }
}

fn add_markdown_section(edit writer: Writer) {
  fence = pick(edit writer.rng, ["```", "~~~", "~~~~"])
  indent = pick(edit writer.rng, [0, 0, 2])
  if writer.one_in(4) {
    writer.rules(indent + 4)
  } else {
    language =
      pick(edit writer.rng, ["", "abnf", " abnf", " ABNF9110", "text", "plaintext", "\{.abnf}"])
    writer.lines.push(" ".repeat(writer.rng.below(4)) + fence + language)
    writer.is_in_abnf = language.lower_ascii().contains("abnf")
    writer.rules(indent)
    writer.is_in_abnf = false
    writer.lines.push(" ".repeat(writer.rng.below(4)) + fence)
  }

  writer.lines.extend(["", pick(edit writer.rng, sentences + ["```a``` is a rule."]), ""])
  if writer.one_in(2) { add_other_code(edit writer) }
}

// Only a bare fence of the same mark, that's at least as long, ends the block.
pub fn add_other_code(edit writer: Writer) {
  (mark, other_mark) = pick(edit writer.rng, [("`", "~"), ("~", "`")])
  fence = mark.repeat(3 + writer.rng.below(3))
  (before, after) = pick(edit writer.rng, [
    ("", ""),
    (".", ""),
    ("\{", "}"),
    ("\{.", "}"),
    ("\{ .", " .numberLines }"),
    ("", " \{.abnf}"),
    ("", ` title="~/my abnf"`),
    ("", if mark == "`" { " in several words" } else { "\tlines=2" }),
  ])
  marker = if writer.one_in(2) { pick(edit writer.rng, list_markers) } else { "" }
  language =
    pick(edit writer.rng, ["", " "]) + before + pick(edit writer.rng, other_languages) + after
  writer.lines.push(marker + fence + language)
  for line in ["x = 1", "a =/ b", "       / c"] {
    near_misses: List<Text> = [
      "",
      other_mark.repeat(6),
      fence[1..],
      fence + "abnf",
      "- {fence}",
      "{fence} \{",
    ]
    writer.add_line(marker.size, pick(edit writer.rng, near_misses))
    writer.add_line(marker.size, line)
  }

  writer.lines.push(" ".repeat(marker.size) + fence + mark.repeat(writer.rng.below(2)))
}

pub fn add_xml_section(edit writer: Writer) {
  name = pick(edit writer.rng, ["sourcecode", "artwork"])
  attributes = pick(edit writer.rng, ["", ` type="abnf"`, ` type = 'abnf'`, ` name="type=c -> d"`])
  is_cdata = writer.one_in(2)
  if writer.one_in(2) { writer.lines.push("") }
  opening = "<{name}{attributes}>{if is_cdata { "<![CDATA[" } else { "" }}"

  // The code may begin on the line of its tag, and may end on the line of the next one.
  before = if writer.one_in(2) { writer.lines.remove(writer.lines.size - 1) + opening } else { "" }
  if before.is_empty() { writer.add(opening) }
  first = writer.lines.size
  writer.is_in_abnf = attributes.contains("abnf")
  writer.rules(pick(edit writer.rng, [0, 3]))
  if not is_cdata {
    for at in first..writer.lines.size {
      writer.lines[at] = escaped(edit writer.rng, writer.lines[at])
    }
  }

  writer.lines[first] = before + writer.lines[first]
  if writer.one_in(2) { writer.start_line(writer.rng.below(6)) }
  writer.add("{if is_cdata { "]]>" } else { "" }}</{name}>")
  for _ in 0..writer.rng.below(3) {
    if writer.one_in(2) { writer.start_line(writer.rng.below(6)) }
    for at, line in pick(edit writer.rng, not_rules_in_xml).lines() {
      if at > 0 { writer.lines.push(line) } else { writer.add(line) }
    }
  }
}

fn escaped(edit rng: Rng, code: Str) -> Text {
  var text = ""
  for char in code.chars {
    named = match char {
      '<' => "&lt;"
      '>' => "&gt;"
      '&' => "&amp;"
      '"' => pick(edit rng, ["\"", "&quot;"])
      '\u{a0}' => pick(edit rng, ["\u{a0}", "&nbsp;"])
      else => "{char}"
    }

    text.add(match rng.below(30) {
      0 => "&#{Int(char)};"
      1 => "&#x{Int(char).hex(2)};"
      2 => {
        (before, after) = pick(edit rng, markup_in_code)
        before + named + after
      }
      else => named
    })
  }

  text
}

pub fn add_front_matter(edit writer: Writer) {
  for _ in 0..writer.rng.below(3) { writer.lines.push(pick(edit writer.rng, ["", " ", "\t"])) }
  mark = pick(edit writer.rng, ["%%%", "+++"])
  writer.lines.push(mark + pick(edit writer.rng, ["", " ", "\t "]))
  for _ in 0..writer.rng.below(8) {
    writer.lines.push(pick(edit writer.rng, foreign_lines.filter(line => line != mark)))
  }

  writer.lines.push(mark + pick(edit writer.rng, ["", " ", "\t "]))
}
