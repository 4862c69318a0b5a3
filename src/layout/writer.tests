// Writes drawn rules on lines, with random indents, comments and page breaks, and keeps a record of
// what it wrote. It uses none of the code that reads them.
import random { Rng }
import ../drawn { pick }
import ../expression { Expression }

// All of these are chosen to be mistaken for something else.
pub const names: List<Text> = ["a", "rfc", "draft-name", "Page", "Internet-Draft", "x-1"]

const literals: List<Expression> = [
  :string("; (", :any_case),
  :string("<a> &amp; =", :any_case),
  :string("[Page 4]", :exact_case),
  :string("/", :any_case),
  :values([13, 10]),
  :range(0x30, 0x10ffff),
  :string("Note: it. Ends", :any_case),
  :prose("see: [RFC1]. It is"),
  :prose("see [RFC1]"),
  :prose("any \" ; or ( of these"),
]

pub const leaves: List<Expression> = literals + names.map(name => Expression.name(name))

pub const comments: List<Text> = [
  "; plain", "; note: it ends.", "; since May 2027", "; b = c", "; \"(<", "; or /", ";",
  "; see [Page 4]",
]

// These make a rule unreadable wherever they are in it, and the others do so at its end.
const stray_tokens: List<Text> = ["|", ",", "%q1", "3*2a", "\"é\"", "%x39-30", "a_b"]
const bad_endings: List<Text> = [")", "]", "\"open", "<open", "( a ]", "%x"]

// A name and what follows it, where one of them is a mistake.
const bad_heads: List<(Text, Text)> = [("my_rule", ""), ("_a", ""), ("a_", ""), ("lone", "\u{a0}")]

// A definition that was written, the number of its first line, and that of any mistake in it.
pub data Written { name: Text, body: Expression, line: Int, mistake_line: Int? = none }

pub data Writer {
  rng: Rng,
  broken: Int? = none,  // which definition gets a mistake
  lines: List<Text> = [],
  written: List<Written> = [],
  has_header: Bool = true,   // on the current page
  is_in_abnf: Bool = false,  // The code is marked as ABNF.
}

pub fn Writer.one_in(edit self, odds: Int) -> Bool { @rng.below(odds) == 0 }

pub fn Writer.start_line(edit self, indent: Int) {
  has_tab = indent >= 8 and @one_in(4)
  space = if @one_in(8) { "\u{a0}" } else { " " }
  @lines.push(if has_tab { "\t" + space.repeat(indent - 8) } else { space.repeat(indent) })
}

pub fn Writer.add(edit self, text: Str) { @lines[@lines.size - 1].add(text) }

pub fn Writer.add_line(edit self, indent: Int, text: Str) {
  @start_line(indent)
  @add(text)
}

// The column that the next character would be in.
fn Writer.column(self) -> Int {
  var column = 0
  for char in @lines[@lines.size - 1].chars {
    column = if char == '\t' { column / 8 * 8 + 8 } else { column + 1 }
  }

  column
}

// A header is known by its series, by its date, or by its letter or digit in the first column.
fn Writer.header(edit self) -> Text {
  if @one_in(2) {
    start = pick(edit @rng, ["Tea", "tea-2", "3GPP", "7", "Écoute", "茶", "a", "Tea; Milk"])
    return start
      + pick(edit @rng, ["", "      Version 2", " (a=tea", " / \"b\"", ": <Part 1.", " == b"])
  }

  if @one_in(3) {
    return pick(edit @rng, ["RFC 9999      Tea      2027", "Internet-Draft   Tea; Milk   2027"])
  }

  series = pick(edit @rng, ["RFC 9999", "RFC9999", "Draft", "I-D", "   INTERNET-DRAFT", ""])
  title = pick(edit @rng, ["Tea", "The a=tea Attribute", "\"Tea\" (TEA/1)"])
  date = pick(edit @rng, ["May 2027", "7 JANUARY 2027", "Sept. 7, 1998"])
  [series, title, date].join(pick(edit @rng, [" ", "      "]))
}

pub fn Writer.page_break(edit self) {
  for _ in 0..@rng.below(3) { @lines.push("") }
  page = "[{pick(edit @rng, ["Page", "page", "PAGE"])} {1 + @rng.below(20)}]"
  @add_line(pick(edit @rng, [0, 0, 3]), "O'Neil & Wu        Expires July 2027        {page}")
  @has_header = not @one_in(6)
  header = if @has_header { @header() } else { "" }
  match @rng.below(3) {
    0 => @lines.extend(["\x0c", header])
    1 => @lines.push("\x0c{header}")
    else => @lines.extend(["", header])
  }

  // A name straight above an equals sign would begin a rule.
  if header.cut(';').0.words().count() == 1 { @lines.push("") }
  for _ in 0..@rng.below(3) { @lines.push("") }
}

fn Writer.maybe_comment(edit self) {
  if @one_in(3) { @add(" " + pick(edit @rng, comments)) }
}

// Writes a blank line, and may follow it with comments and more of them.
pub fn Writer.blank_lines(edit self) {
  @lines.push("")
  while @one_in(3) {
    @add_line(@rng.below(12), pick(edit @rng, ["", pick(edit @rng, comments)]))
  }
}

// Ends a line in the middle of a rule, and starts the next.
fn Writer.break_line(edit self, indent: Int, right_side: Int, is_plainly_continued: Bool) {
  @maybe_comment()
  if @one_in(5) { @add_line(@rng.below(12), pick(edit @rng, comments)) }
  if @one_in(5) { @page_break() }
  has_blank = @one_in(4)
  if has_blank { @blank_lines() }
  has_to_align = has_blank and not is_plainly_continued and not @is_in_abnf
  @start_line(if has_to_align { right_side } else { indent + 1 + @rng.below(9) })
}

// Writes one of the things that can come between two of a rule's tokens.
pub fn Writer.separate(edit self) {
  if @one_in(2) {
    @add(pick(edit @rng, [" ", "\t", "  "]))
  } else {
    if @one_in(4) { @add(pick(edit @rng, comments)) }
    @break_line(0, 6, is_plainly_continued: false)
  }
}

// Returns how far the prose after it can be indented.
fn Writer.definition(edit self, indent: Int) -> Int {
  is_broken = @broken == @written.size
  is_head_broken = is_broken and @one_in(4)
  (name, after_name) = if is_head_broken {
    pick(edit @rng, bad_heads)
  } else {
    (pick(edit @rng, names), "")
  }

  body = drawn.body(edit @rng, leaves, 2)
  operator = if @written.any(earlier => earlier.name == name) { "=/" } else { "=" }
  @add_line(indent, name + after_name)
  mistake_line: Int? = if is_head_broken { @lines.size } else { none }
  @written.push(Written { name, body, line: @lines.size, mistake_line })
  if @one_in(6) {
    @maybe_comment()
    for _ in 0..@rng.below(3) { @add_line(@rng.below(12), pick(edit @rng, comments)) }

    // A page with nothing but a name would be an empty one with that header.
    if @has_header and @one_in(5) { @page_break() }
    @start_line(indent + 2)
  } else {
    @add(pick(edit @rng, ["", " ", "      ", "\t"]))
  }

  equals = @column()
  @add(operator + pick(edit @rng, ["", " ", "  "]))
  right_side = @column()
  var tokens = drawn.tokens(edit @rng, body), open_brackets = 0, previous = "/"
  is_body_broken = is_broken and not is_head_broken
  unindented_at: Int? = if is_body_broken and @one_in(3) { @add_item(edit tokens) } else { none }
  mistake_at: Int? = if is_body_broken {
    unindented_at else @add_mistake(edit tokens)
  } else {
    none
  }

  for at, token in tokens {
    if unindented_at == at {
      @maybe_comment()
      if @one_in(5) { @add_line(@rng.below(12), pick(edit @rng, comments)) }
      @start_line(@rng.below(indent + 1))
    } else if at > 0 and @one_in(4) {
      is_unfinished = open_brackets > 0 or previous == "/"
      @break_line(indent, right_side, is_unfinished or token is "/" | ")" | "]")

      // An alternative can start in any column.
      if token == "/" and @one_in(2) {
        @lines[@lines.size - 1] = " ".repeat(@rng.below(indent + 1))
      }
    } else if at > 0 {
      @add(" ")
    }

    if mistake_at == at { @written[@written.size - 1].mistake_line = @lines.size }
    @add_token(token, right_side)
    if token.ends_with("(") or token == "[" { open_brackets += 1 }
    if token is ")" | "]" { open_brackets -= 1 }
    previous = token
  }

  if previous != "\"open" { @maybe_comment() }
  min(equals + 1, right_side - 1)
}

// Returns where the mistake is among the tokens.
pub fn Writer.add_mistake(edit self, edit tokens: List<Text>) -> Int {
  is_at_end = @one_in(2)
  at = if is_at_end { tokens.size } else { @rng.below(tokens.size) }
  tokens.insert(at, pick(edit @rng, if is_at_end { bad_endings } else { stray_tokens }))
  at
}

// Puts in something that isn't a slash or a closing bracket, and returns where.
fn Writer.add_item(edit self, edit tokens: List<Text>) -> Int {
  at = 1 + @rng.below(tokens.size)
  tokens.insert(at, pick(edit @rng, names + ["\"y\"", "2*3a", "%x41.42", "<see: it. Ends>"]))
  at
}

// Prose may be wrapped between its words.
fn Writer.add_token(edit self, token: Str, right_side: Int) {
  for at, word in token.split(' ').list() {
    if at > 0 and token.ends_with(">") and @one_in(4) {
      @start_line(right_side)
    } else if at > 0 {
      @add(" ")
    }

    @add(word)
  }
}

// Writes some rules, and returns what the last one does.
pub fn Writer.rules(edit self, indent: Int) -> Int {
  var deepest = 0
  for _ in 0..=@rng.below(3) {
    if @one_in(3) { @lines.push("") }
    if @one_in(5) { @add_line(indent, pick(edit @rng, comments)) }
    if @one_in(5) { @page_break() }
    deepest = @definition(indent)
  }

  deepest
}
