// Lays out drawn rules as a draft might, in the ways that NOTES.md allows, and expects to read the
// same rules back.
import random { Rng }
import ./catalog { Catalog }
import ./drawn { pick }
import ./expression { Expression }
import ./fixtures { catalog_of }
import ./onscreen { listed, page_text }

// All of these are chosen to be mistaken for something else.
const names: List<Text> = ["a", "rfc", "draft-name", "Page", "Internet-Draft", "x-1"]

const literals: List<Expression> = [
  :string("; (", :any_case),
  :string("<a> &amp; =", :any_case),
  :string("[Page 4]", :exact_case),
  :string("/", :any_case),
  :values([13, 10]),
  :range(0x30, 0x10ffff),
  :string("Note: it. Ends", :any_case),
  :prose("see: [RFC1]. It is"),
  :prose("see [RFC1]"),
  :prose("any \" ; or ( of these"),
]

const comments: List<Text> = [
  "; plain", "; note: it ends.", "; since May 2027", "; b = c", "; \"(<", "; or /", ";",
  "; see [Page 4]",
]

const sentences: List<Text> = [
  "Note that this is prose",
  "It holds if x == y (see below), or \"so",
  "3.1.  Syntax",
  "Example",
]

// These are plainly not ABNF, however far they're indented.
const paragraphs: List<Text> = [
  "Figure 1: Syntax",
  "Figure 12",
  "Table 3 - Names (a / b)",
  "where:",
  "Note: x-1 has no limit",
  "A client sends a and\nthen waits for rfc.",
  "The \"a;\nb\" form of <a> is\nobsolete (see [RFC1]).  It goes; so be it",
  "o  Page is\n   optional.",
]

// None of these is ABNF, or begins a rule.
const other_lines: List<Text> = [
  "<CODE ENDS>", "b := \"y\"", "+----+", "GET /a?b HTTP/1.1", "Host: a", "a, b", "a | b", "50%",
]

const not_rules_in_xml: List<Text> = [
  "<t>It's prose, where\n   x = 1</t>",
  "<!-- <artwork>\nx = 1\n</artwork> -->",
  "<artwork>\n                    Client     Server\n</artwork>",
  "<artwork>   Client</artwork>",
  "<artwork src=\"a.svg\"/>\nx = 1",
  "<sourcecode name=\"a>b\"\n  type = \"c\">\nx = 1\n</sourcecode>",
]

// What can come before and after some code in XML, without changing it.
const markup_in_code: List<(Text, Text)> = [
  ("<!-- a > b -->", ""),
  (`<?rfc needLines="4"?>`, ""),
  (`<iref item="a > b" subitem='"'/>`, ""),
  ("<x:ref>", "</x:ref>"),
  (`<xref target="artwork"><em>`, "</em></xref >"),
]

const xml_openings: List<Text> = [
  `<?xml version="1.0"?><rfc>`,
  "<rfc>",
  "<!-- Tea --> <rfc>",
  `<?rfc toc="yes"?><rfc>`,
  `<!DOCTYPE rfc [ <!ENTITY nbsp "&#160;"> ]><rfc>`,
]

// These make a rule unreadable wherever they are in it, and the others do so at its end.
const stray_tokens: List<Text> = ["|", ",", "%q1", "3*2a", "\"é\"", "%x39-30", "a_b"]
const bad_endings: List<Text> = [")", "]", "\"open", "<open", "( a ]", "%x"]

// A name and what follows it, where one of them is a mistake.
const bad_heads: List<(Text, Text)> = [("my_rule", ""), ("_a", ""), ("a_", ""), ("lone", "\u{a0}")]

// A definition that was written, the number of its first line, and that of any mistake in it.
type Written { name: Text, body: Expression, line: Int, mistake_line: Int? = none }

type Writer {
  rng: Rng,
  broken: Int? = none,  // which definition gets a mistake
  lines: List<Text> = [],
  written: List<Written> = [],
  has_header: Bool = true,   // on the current page
  is_in_abnf: Bool = false,  // The code is marked as ABNF.
}

fn Writer.one_in(edit self, odds: Int) -> Bool { @rng.below(odds) == 0 }

fn Writer.start_line(edit self, indent: Int) {
  has_tab = indent >= 8 and @one_in(4)
  space = if @one_in(8) { "\u{a0}" } else { " " }
  @lines.push(if has_tab { "\t" + space.repeat(indent - 8) } else { space.repeat(indent) })
}

fn Writer.add(edit self, text: Str) { @lines[@lines.size - 1].add(text) }

fn Writer.add_line(edit self, indent: Int, text: Str) {
  @start_line(indent)
  @add(text)
}

// The column that the next character would be in.
fn Writer.column(self) -> Int {
  var column = 0
  for char in @lines[@lines.size - 1].chars {
    column = if char == '\t' { column / 8 * 8 + 8 } else { column + 1 }
  }

  column
}

// A header is known by its series, by its date, or by its letter or digit in the first column.
fn Writer.header(edit self) -> Text {
  if @one_in(2) {
    start = pick(edit @rng, ["Tea", "tea-2", "3GPP", "7", "Écoute", "茶", "a", "Tea; Milk"])
    return start
      + pick(edit @rng, ["", "      Version 2", " (a=tea", " / \"b\"", ": <Part 1.", " == b"])
  }

  if @one_in(3) {
    return pick(edit @rng, ["RFC 9999      Tea      2027", "Internet-Draft   Tea; Milk   2027"])
  }

  series = pick(edit @rng, ["RFC 9999", "RFC9999", "Draft", "I-D", "   INTERNET-DRAFT", ""])
  title = pick(edit @rng, ["Tea", "The a=tea Attribute", "\"Tea\" (TEA/1)"])
  date = pick(edit @rng, ["May 2027", "7 JANUARY 2027", "Sept. 7, 1998"])
  [series, title, date].join(pick(edit @rng, [" ", "      "]))
}

fn Writer.page_break(edit self) {
  for _ in 0..@rng.below(3) { @lines.push("") }
  page = "[{pick(edit @rng, ["Page", "page", "PAGE"])} {1 + @rng.below(20)}]"
  @add_line(pick(edit @rng, [0, 0, 3]), "O'Neil & Wu        Expires July 2027        {page}")
  @has_header = not @one_in(6)
  header = if @has_header { @header() } else { "" }
  match @rng.below(3) {
    0 => @lines.extend(["\x0c", header])
    1 => @lines.push("\x0c{header}")
    else => @lines.extend(["", header])
  }

  // A name straight above an equals sign would begin a rule.
  if header.cut(';').0.words().count() == 1 { @lines.push("") }
  for _ in 0..@rng.below(3) { @lines.push("") }
}

fn Writer.maybe_comment(edit self) {
  if @one_in(3) { @add(" " + pick(edit @rng, comments)) }
}

// Writes a blank line, and may follow it with comments and more of them.
fn Writer.blank_lines(edit self) {
  @lines.push("")
  while @one_in(3) {
    @add_line(@rng.below(12), pick(edit @rng, ["", pick(edit @rng, comments)]))
  }
}

// Ends a line in the middle of a rule, and starts the next.
fn Writer.break_line(edit self, indent: Int, right_side: Int, is_plainly_continued: Bool) {
  @maybe_comment()
  if @one_in(5) { @add_line(@rng.below(12), pick(edit @rng, comments)) }
  if @one_in(5) { @page_break() }
  has_blank = @one_in(4)
  if has_blank { @blank_lines() }
  has_to_align = has_blank and not is_plainly_continued and not @is_in_abnf
  @start_line(if has_to_align { right_side } else { indent + 1 + @rng.below(9) })
}

// Returns how far the prose after it can be indented.
fn Writer.definition(edit self, indent: Int, leaves: [Expression]) -> Int {
  is_broken = @broken == @written.size
  is_head_broken = is_broken and @one_in(4)
  (name, after_name) = if is_head_broken {
    pick(edit @rng, bad_heads)
  } else {
    (pick(edit @rng, names), "")
  }

  body = drawn.body(edit @rng, leaves, 2)
  operator = if @written.any(earlier => earlier.name == name) { "=/" } else { "=" }
  @add_line(indent, name + after_name)
  mistake_line: Int? = if is_head_broken { @lines.size } else { none }
  @written.push(Written { name, body, line: @lines.size, mistake_line })
  if @one_in(6) {
    @maybe_comment()
    for _ in 0..@rng.below(3) { @add_line(@rng.below(12), pick(edit @rng, comments)) }

    // A page with nothing but a name would be an empty one with that header.
    if @has_header and @one_in(5) { @page_break() }
    @start_line(indent + 2)
  } else {
    @add(pick(edit @rng, ["", " ", "      ", "\t"]))
  }

  equals = @column()
  @add(operator + pick(edit @rng, ["", " ", "  "]))
  right_side = @column()
  var tokens = drawn.tokens(edit @rng, body), open_brackets = 0, previous = "/"
  is_body_broken = is_broken and not is_head_broken
  unindented_at: Int? = if is_body_broken and @one_in(3) { @add_item(edit tokens) } else { none }
  mistake_at: Int? = if is_body_broken {
    unindented_at else @add_mistake(edit tokens)
  } else {
    none
  }

  for at, token in tokens {
    if unindented_at == at {
      @maybe_comment()
      if @one_in(5) { @add_line(@rng.below(12), pick(edit @rng, comments)) }
      @start_line(@rng.below(indent + 1))
    } else if at > 0 and @one_in(4) {
      is_unfinished = open_brackets > 0 or previous == "/"
      @break_line(indent, right_side, is_unfinished or token is "/" | ")" | "]")

      // An alternative can start in any column.
      if token == "/" and @one_in(2) {
        @lines[@lines.size - 1] = " ".repeat(@rng.below(indent + 1))
      }
    } else if at > 0 {
      @add(" ")
    }

    if mistake_at == at { @written[@written.size - 1].mistake_line = @lines.size }
    @add_token(token, right_side)
    if token.ends_with("(") or token == "[" { open_brackets += 1 }
    if token is ")" | "]" { open_brackets -= 1 }
    previous = token
  }

  if previous != "\"open" { @maybe_comment() }
  min(equals + 1, right_side - 1)
}

// Returns where the mistake is among the tokens.
fn Writer.add_mistake(edit self, edit tokens: List<Text>) -> Int {
  is_at_end = @one_in(2)
  at = if is_at_end { tokens.size } else { @rng.below(tokens.size) }
  tokens.insert(at, pick(edit @rng, if is_at_end { bad_endings } else { stray_tokens }))
  at
}

// Puts in something that isn't a slash or a closing bracket, and returns where.
fn Writer.add_item(edit self, edit tokens: List<Text>) -> Int {
  at = 1 + @rng.below(tokens.size)
  tokens.insert(at, pick(edit @rng, names + ["\"y\"", "2*3a", "%x41.42", "<see: it. Ends>"]))
  at
}

// Prose may be wrapped between its words.
fn Writer.add_token(edit self, token: Str, right_side: Int) {
  for at, word in token.split(' ').list() {
    if at > 0 and token.ends_with(">") and @one_in(4) {
      @start_line(right_side)
    } else if at > 0 {
      @add(" ")
    }

    @add(word)
  }
}

// Writes some rules, and returns what the last one does.
fn Writer.rules(edit self, indent: Int) -> Int {
  leaves = literals + names.map(name => Expression.name(name))
  var deepest = 0
  for _ in 0..=@rng.below(3) {
    if @one_in(3) { @lines.push("") }
    if @one_in(5) { @add_line(indent, pick(edit @rng, comments)) }
    if @one_in(5) { @page_break() }
    deepest = @definition(indent, leaves)
  }

  deepest
}

fn Writer.plain_section(edit self) {
  indent = pick(edit @rng, [0, 3, 6])
  var deepest = @rules(indent)

  // English straight under a line that isn't indented would be one paragraph with it.
  if @broken != @written.size - 1 and @one_in(3) {
    text_indent = @rng.below(indent + 1)
    for line in pick(edit @rng, paragraphs + other_lines).lines() { @add_line(text_indent, line) }
  }

  if @one_in(3) {
    // A page break hides whether there was a blank line, so a heading can't be indented further.
    @page_break()
    deepest = indent
  } else {
    @lines.push("")
  }

  if @one_in(2) {
    paragraph_indent = @rng.below(40)
    for line in pick(edit @rng, paragraphs).lines() { @add_line(paragraph_indent, line) }
    @lines.push("")
  }

  prose_indent = @rng.below(deepest + 1)
  for _ in 0..@rng.below(3) { @add_line(prose_indent, pick(edit @rng, sentences)) }
}

fn Writer.markdown_section(edit self) {
  fence = pick(edit @rng, ["```", "~~~", "~~~~"])
  indent = pick(edit @rng, [0, 0, 2])
  if @one_in(4) {
    _ = @rules(indent + 4)
  } else {
    language = pick(edit @rng, ["", "abnf", " abnf", " ABNF9110", "text", "plaintext", "\{.abnf}"])
    @lines.push(" ".repeat(@rng.below(4)) + fence + language)
    @is_in_abnf = language.lower_ascii().contains("abnf")
    _ = @rules(indent)
    @is_in_abnf = false
    @lines.push(" ".repeat(@rng.below(4)) + fence)
  }

  @lines.extend(["", pick(edit @rng, sentences + ["```a``` is a rule."]), ""])
  if @one_in(2) { @other_code() }
}

const other_languages: List<Text> = [
  "python", "c++", "C#", "md", "go", "ebnf", "RBNF", "text/javascript", "http-message",
]

const list_markers: List<Text> = ["- ", "* ", "+ ", "1. ", "12) ", "-\t", "-   ", "  - ", "1. - "]

// Only a bare fence of the same mark, that's at least as long, ends the block.
fn Writer.other_code(edit self) {
  (mark, other_mark) = pick(edit @rng, [("`", "~"), ("~", "`")])
  fence = mark.repeat(3 + @rng.below(3))
  (before, after) = pick(edit @rng, [
    ("", ""),
    (".", ""),
    ("\{", "}"),
    ("\{.", "}"),
    ("\{ .", " .numberLines }"),
    ("", " \{.abnf}"),
    ("", ` title="~/my abnf"`),
    ("", if mark == "`" { " in several words" } else { "\tlines=2" }),
  ])
  marker = if @one_in(2) { pick(edit @rng, list_markers) } else { "" }
  language = pick(edit @rng, ["", " "]) + before + pick(edit @rng, other_languages) + after
  @lines.push(marker + fence + language)
  for line in ["x = 1", "a =/ b", "       / c"] {
    near_misses: List<Text> = [
      "",
      other_mark.repeat(6),
      fence[1..],
      fence + "abnf",
      "- {fence}",
      "{fence} \{",
    ]
    @add_line(marker.size, pick(edit @rng, near_misses))
    @add_line(marker.size, line)
  }

  @lines.push(" ".repeat(marker.size) + fence + mark.repeat(@rng.below(2)))
}

fn Writer.xml_section(edit self) {
  name = pick(edit @rng, ["sourcecode", "artwork"])
  attributes = pick(edit @rng, ["", ` type="abnf"`, ` type = 'abnf'`, ` name="type=c -> d"`])
  is_cdata = @one_in(2)
  if @one_in(2) { @lines.push("") }
  opening = "<{name}{attributes}>{if is_cdata { "<![CDATA[" } else { "" }}"

  // The code may begin on the line of its tag, and may end on the line of the next one.
  before = if @one_in(2) { @lines.remove(@lines.size - 1) + opening } else { "" }
  if before.is_empty() { @add(opening) }
  first = @lines.size
  @is_in_abnf = attributes.contains("abnf")
  _ = @rules(pick(edit @rng, [0, 3]))
  if not is_cdata {
    for at in first..@lines.size { @lines[at] = escaped(edit @rng, @lines[at]) }
  }

  @lines[first] = before + @lines[first]
  if @one_in(2) { @start_line(@rng.below(6)) }
  @add("{if is_cdata { "]]>" } else { "" }}</{name}>")
  for _ in 0..@rng.below(3) {
    if @one_in(2) { @start_line(@rng.below(6)) }
    for at, line in pick(edit @rng, not_rules_in_xml).lines() {
      if at > 0 { @lines.push(line) } else { @add(line) }
    }
  }
}

fn escaped(edit rng: Rng, code: Str) -> Text {
  var text = ""
  for char in code.chars {
    named = match char {
      '<' => "&lt;"
      '>' => "&gt;"
      '&' => "&amp;"
      '"' => pick(edit rng, ["\"", "&quot;"])
      '\u{a0}' => pick(edit rng, ["\u{a0}", "&nbsp;"])
      else => "{char}"
    }

    text.add(match rng.below(30) {
      0 => "&#{Int(char)};"
      1 => "&#x{Int(char).hex(2)};"
      2 => {
        (before, after) = pick(edit rng, markup_in_code)
        before + named + after
      }
      else => named
    })
  }

  text
}

type Format = plain | markdown | xml

// Returns the draft's text, with at least three definitions.
fn Writer.draft(edit self, format: Format) -> Text {
  if format is :xml { @lines.push(pick(edit @rng, xml_openings)) }

  for _ in 0..3 {
    match format {
      :plain => @plain_section()
      :markdown => @markdown_section()
      :xml => @xml_section()
    }
  }

  if format is :xml { @add("</rfc>") }
  @lines.join(pick(edit @rng, ["\n", "\r\n"]))
}

fn check_rules(found: Catalog, written: [Written]) {
  defined = found.grammar.rules.filter(rule => not rule.definitions().is_empty())
  expect defined.map(rule => rule.name) == Set.of(written.map(each => each.name)).keys()
  for rule in defined {
    own = written.filter(each => each.name == rule.name)
    var expected = List<Expression>()
    for each in own.filter(each => each.mistake_line is none) {
      expected += drawn.alternatives_of(each.body).filter(form => not expected.has(form))
    }

    expect rule.problems.map(problem => problem.line) == own.filter_map(each => each.mistake_line)
    expect rule.is_incomplete() == not rule.problems.is_empty()
    expect rule.alternatives == expected
    expect rule.definitions().map(each => each.lines[0].number) == own.map(each => each.line)
  }
}

test "rules among prose, comments and page breaks are read back, in every format" (seed: u64) {
  for format in Format.all {
    var writer = Writer { rng: random.new(seed) }
    found = catalog_of(writer.draft(format))
    check_rules(found, writer.written)
  }
}

fn without_spaces(text: Str) -> Text { text.words().list().join("") }

test "a broken rule is reported with its line, and the others can still be browsed" (seed: u64) {
  set_time_limit(120s)
  var rng = random.new(seed)
  (format, broken) = (pick(edit rng, Format.all), rng.below(3))
  var writer = Writer { rng, broken }
  found = catalog_of(writer.draft(format))
  check_rules(found, writer.written)

  Written { name, mistake_line: some(line), .. } = writer.written[broken] else panic("it's broken")
  expect listed(found, :problems) == name
  for id, rule in found.grammar.rules {
    page = page_text(found, id, 80)
    expect page.contains("Problem           line {line}: ") == (rule.name == name)

    // The draft's own words are all there, however their lines were indented or are wrapped.
    source = rule.definitions().flat_map(each => each.lines).map(each => "{each.number}{each.text}")
    expect without_spaces(page).ends_with(without_spaces(source.join("")))
  }
}

test "however a rule's lines are indented, it's read whole or reported" (seed: u64) {
  var rng = random.new(seed)
  body = drawn.body(edit rng, literals + names.map(name => Expression.name(name)), 3)
  var lines: List<Text> = ["   top ="], first_unindented: Int? = none
  for token in drawn.tokens(edit rng, body) {
    if rng.below(4) == 0 {
      if rng.below(3) == 0 { lines[lines.size - 1].add(" {pick(edit rng, comments)}") }
      indent = rng.below(7)
      lines.push(" ".repeat(indent) + token)
      if indent <= 3 and token is not "/" | ")" | "]" {
        first_unindented = first_unindented else lines.size
      }
    } else {
      lines[lines.size - 1].add(" {token}")
    }
  }

  grammar = catalog_of((lines + names.map(name => "   {name} = \"x\"")).join("\n")).grammar
  top = grammar.rules[0]
  expect top.definitions()[0].lines.map(line => line.text) == lines
  expect top.uses.map(id => grammar.rules[id].name).sorted()
    == names.filter(name => drawn.all_in(body).has(:name(name))).sorted()
  if first_unindented is some(line) {
    expect top.problems is [problem]
      and problem.line == line
      and problem.message.contains("isn't indented")
    expect top.is_unreadable and top.alternatives.is_empty()
  } else {
    expect top.problems.is_empty() and top.alternatives == drawn.alternatives_of(body)
  }
}

// Writes one of the things that can come between two of a rule's tokens.
fn Writer.separate(edit self) {
  if @one_in(2) {
    @add(pick(edit @rng, [" ", "\t", "  "]))
  } else {
    if @one_in(4) { @add(pick(edit @rng, comments)) }
    @break_line(0, 6, is_plainly_continued: false)
  }
}

test "just the repeats that don't touch their items are reported, each with its line" (seed: u64) {
  var writer = Writer { rng: random.new(seed) }, apart = Set<Int>()
  body = drawn.body(edit writer.rng, literals + names.map(name => Expression.name(name)), 3)
  var tokens = drawn.tokens(edit writer.rng, body)
  has_other_mistake = writer.one_in(3)
  if has_other_mistake { _ = writer.add_mistake(edit tokens) }

  writer.add_line(0, "top = a")
  for token in tokens {
    writer.separate()
    repeat = token[..token.skip(0, ascii_set("0123456789*#"))]
    writer.add(repeat)
    if not repeat.is_empty() and writer.one_in(2) {
      apart.add(writer.lines.size)
      writer.separate()
    }

    writer.add(token[repeat.size..])
  }

  top = catalog_of(writer.lines.join("\n")).grammar.rules[0]
  reported = top.problems.filter(problem => problem.message.contains("straight before"))
  expect reported.map(problem => problem.line) == apart.keys()
  expect top.is_unreadable == (has_other_mistake or not apart.is_empty())
}

// These would change the rules, hide them or join them, if they were read.
const foreign_lines: List<Text> = [
  `a = "Internet-Draft"`,
  `rfc =/ "x"`,
  "my_key = 1",
  "x-1=2",
  "    / a",
  "[[author]]",
  "",
  "\x0c",
  "Wu      [Page 1]",
  "<rfc>",
  "```",
  "~~~ abnf",
  "```python",
  "- ```",
  "%%%",
  "+++",
  " %%%",
  "++++",
]

test "front matter changes no rule, in any format" (seed: u64) {
  var rng = random.new(seed), lines = List<Text>()
  for _ in 0..rng.below(3) { lines.push(pick(edit rng, ["", " ", "\t"])) }
  mark = pick(edit rng, ["%%%", "+++"])
  lines.push(mark + pick(edit rng, ["", " ", "\t "]))
  for _ in 0..rng.below(8) {
    lines.push(pick(edit rng, foreign_lines.filter(line => line != mark)))
  }

  lines.push(mark + pick(edit rng, ["", " ", "\t "]))

  start: Text = pick(edit rng, ["", "\u{feff}"])
  format = pick(edit rng, Format.all)
  var writer = Writer { rng, lines }
  check_rules(catalog_of(start + writer.draft(format)), writer.written)
}

// The languages of code that's read, and whether each marks it as ABNF.
const read_languages: List<(Text, Bool)> = [
  ("abnf", true),
  ("ABNF", true),
  ("Abnf9110", true),
  ("", false),
  ("text", false),
  ("bnf", false),
  ("x-abnf", false),
]

test "a line after a blank one joins its rule just if the code is marked as ABNF" (seed: u64) {
  var writer = Writer { rng: random.new(seed) }, expected = List<Text>()
  format = pick(edit writer.rng, [Format.markdown, :xml])
  if format is :xml { writer.add_line(0, "<rfc>") }
  for at in 0..6 {
    (language, is_marked) = pick(edit writer.rng, read_languages)
    fence = pick(edit writer.rng, ["```", "~~~~"])
    (opening, closing) = match format {
      :xml => ("<artwork type='{language}'><![CDATA[", "]]></artwork>")
      _ if language.is_empty() and writer.one_in(2) => ("", "")
      else => (fence + language, fence)
    }

    indent = writer.rng.below(4)
    is_english = writer.one_in(4)
    writer.add_line(0, opening)
    writer.add_line(indent, "rule-{at} = a")
    writer.blank_lines()
    writer.add_line(indent + 1 + writer.rng.below(6), if is_english { "That is all." } else { "b" })
    writer.add_line(0, closing)
    expected.push(if is_marked and not is_english { "a b" } else { "a" })
  }

  rules = catalog_of(writer.lines.join("\n")).grammar.rules
  expect rules.flat_map(rule => rule.alternatives).map(each => each.notation()) == expected
}

test "code in another language changes no rule, even straight between two" (seed: u64) {
  var writer = Writer { rng: random.new(seed) }
  is_xml = writer.one_in(4)
  if is_xml { writer.lines.push("<rfc>") }
  for _ in 0..3 {
    if is_xml {
      writer.xml_section()
      writer.add("<sourcecode type='{pick(edit writer.rng, other_languages)}'>a = 1</sourcecode>")
    } else {
      _ = writer.rules(pick(edit writer.rng, [0, 3]))
      writer.other_code()
    }
  }

  check_rules(catalog_of(writer.lines.join("\n")), writer.written)
}
