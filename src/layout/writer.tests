// Writes drawn rules on lines, with random indents, comments and page breaks, and keeps a record of
// what it wrote. It uses none of the code that reads them.
import random { Rng }
import ../drawn { pick }
import ../expression { Expression }

// All of these are chosen to be mistaken for something else.
pub const names: List<Text> = ["a", "rfc", "draft-name", "Page", "Internet-Draft", "x-1"]

const literals: List<Expression> = [
  :string("; (", :any_case),
  :string("<a> &amp; =", :any_case),
  :string("[Page 4]", :exact_case),
  :string("/", :any_case),
  :values([13, 10]),
  :range(0x30, 0x10ffff),
  :string("Note: it. Ends", :any_case),
  :prose("see: [RFC1]. It is"),
  :prose("see [RFC1]"),
  :prose("any \" ; or ( of these"),
]

pub const leaves: List<Expression> = literals + names.map(name => Expression.name(name))

pub const comments: List<Text> = [
  "; plain", "; note: it ends.", "; since May 2027", "; b = c", "; \"(<", "; or /", ";",
  "; see [Page 4]",
]

// These make a rule unreadable wherever they are in it, and the others do so at its end.
const stray_tokens: List<Text> = ["|", ",", "%q1", "3*2a", "\"é\"", "%x39-30", "a_b"]
const bad_endings: List<Text> = [")", "]", "\"open", "<open", "( a ]", "%x"]

// A name and what follows it, where one of them is a mistake.
const bad_heads: List<(Text, Text)> = [("my_rule", ""), ("_a", ""), ("a_", ""), ("lone", "\u{a0}")]

// The last two have a position among the rule's tokens.
type Mistake = bad_head | bad_token(Int) | unindented_token(Int)

// A rule that's yet to be laid out.
type DrawnRule {
  name: Text,
  after_name: Text = "",
  body: Expression,
  tokens: List<Text>,
  mistake: Mistake? = none,
}

// Where a definition's `=` is, and where its right side begins.
pub data Columns { equals: Int, right_side: Int }

// A definition that was written, the number of its first line, and that of any mistake in it.
pub data Written { name: Text, body: Expression, line: Int, mistake_line: Int?, columns: Columns }

pub data Writer {
  rng: Rng,
  broken: Int? = none,  // which definition gets a mistake
  lines: List<Text> = [],
  written: List<Written> = [],
  has_header: Bool = true,   // on the current page
  is_in_abnf: Bool = false,  // The code is marked as ABNF.
}

pub fn Writer.one_in(edit self, odds: Int) -> Bool { @rng.below(odds) == 0 }

pub fn Writer.start_line(edit self, indent: Int) {
  has_tab = indent >= 8 and @one_in(4)
  space = if @one_in(8) { "\u{a0}" } else { " " }
  @lines.push(if has_tab { "\t" + space.repeat(indent - 8) } else { space.repeat(indent) })
}

pub fn Writer.add(edit self, text: Str) { @lines[@lines.size - 1].add(text) }

pub fn Writer.add_line(edit self, indent: Int, text: Str) {
  @start_line(indent)
  @add(text)
}

// The column that the next character would be in.
fn Writer.column(self) -> Int {
  var column = 0
  for char in @lines[@lines.size - 1].chars {
    column = if char == '\t' { column / 8 * 8 + 8 } else { column + 1 }
  }

  column
}

// A header is known by its series, by its date, or by its letter or digit in the first column.
fn Writer.header(edit self) -> Text {
  if @one_in(2) {
    start = pick(edit @rng, ["Tea", "tea-2", "3GPP", "7", "Écoute", "茶", "a", "Tea; Milk"])
    return start
      + pick(edit @rng, ["", "      Version 2", " (a=tea", " / \"b\"", ": <Part 1.", " == b"])
  }

  if @one_in(3) {
    return pick(edit @rng, ["RFC 9999      Tea      2027", "Internet-Draft   Tea; Milk   2027"])
  }

  series = pick(edit @rng, ["RFC 9999", "RFC9999", "Draft", "I-D", "   INTERNET-DRAFT", ""])
  title = pick(edit @rng, ["Tea", "The a=tea Attribute", "\"Tea\" (TEA/1)"])
  date = pick(edit @rng, ["May 2027", "7 JANUARY 2027", "Sept. 7, 1998"])
  [series, title, date].join(pick(edit @rng, [" ", "      "]))
}

pub fn Writer.page_break(edit self) {
  for _ in 0..@rng.below(3) { @lines.push("") }
  page = "[{pick(edit @rng, ["Page", "page", "PAGE"])} {1 + @rng.below(20)}]"
  @add_line(pick(edit @rng, [0, 0, 3]), "O'Neil & Wu        Expires July 2027        {page}")
  @has_header = not @one_in(6)
  header = if @has_header { @header() } else { "" }
  match @rng.below(3) {
    0 => @lines.extend(["\x0c", header])
    1 => @lines.push("\x0c{header}")
    else => @lines.extend(["", header])
  }

  // A name straight above an equals sign would begin a rule.
  if header.cut(';').0.words().count() == 1 { @lines.push("") }
  for _ in 0..@rng.below(3) { @lines.push("") }
}

fn Writer.maybe_comment(edit self) {
  if @one_in(3) { @add(" " + pick(edit @rng, comments)) }
}

// Writes a blank line, and may follow it with comments and more of them.
pub fn Writer.blank_lines(edit self) {
  @lines.push("")
  while @one_in(3) {
    @add_line(@rng.below(12), pick(edit @rng, ["", pick(edit @rng, comments)]))
  }
}

// Ends a line in the middle of a rule, and starts the next.
fn Writer.break_line(edit self, indent: Int, right_side: Int, is_plainly_continued: Bool) {
  @maybe_comment()
  if @one_in(5) { @add_line(@rng.below(12), pick(edit @rng, comments)) }
  if @one_in(5) { @page_break() }
  has_blank = @one_in(4)
  if has_blank { @blank_lines() }
  has_to_align = has_blank and not is_plainly_continued and not @is_in_abnf
  @start_line(if has_to_align { right_side } else { indent + 1 + @rng.below(9) })
}

// Writes one of the things that can come between two of a rule's tokens.
pub fn Writer.separate(edit self) {
  if @one_in(2) {
    @add(pick(edit @rng, [" ", "\t", "  "]))
  } else {
    if @one_in(4) { @add(pick(edit @rng, comments)) }
    @break_line(0, 6, is_plainly_continued: false)
  }
}

pub fn Writer.rules(edit self, indent: Int) {
  for _ in 0..=@rng.below(3) {
    if @one_in(3) { @lines.push("") }
    if @one_in(5) { @add_line(indent, pick(edit @rng, comments)) }
    if @one_in(5) { @page_break() }
    var rule = @draw_rule()
    if @broken == @written.size { @plant_mistake(edit rule) }
    @add_definition(rule, indent)
  }
}

fn Writer.draw_rule(edit self) -> DrawnRule {
  body = drawn.body(edit @rng, leaves, 2)
  DrawnRule { name: pick(edit @rng, names), tokens: drawn.tokens(edit @rng, body), body }
}

fn Writer.plant_mistake(edit self, edit rule: DrawnRule) {
  if @one_in(4) {
    (rule.name, rule.after_name) = pick(edit @rng, bad_heads)
    rule.mistake = :bad_head
  } else if @one_in(3) {
    rule.mistake = :unindented_token(@add_item(edit rule.tokens))
  } else {
    rule.mistake = :bad_token(@add_bad_token(edit rule.tokens))
  }
}

// Returns where the mistake is among the tokens.
pub fn Writer.add_bad_token(edit self, edit tokens: List<Text>) -> Int {
  is_at_end = @one_in(2)
  at = if is_at_end { tokens.size } else { @rng.below(tokens.size) }
  tokens.insert(at, pick(edit @rng, if is_at_end { bad_endings } else { stray_tokens }))
  at
}

// Puts in something that isn't a slash or a closing bracket, and returns where.
fn Writer.add_item(edit self, edit tokens: List<Text>) -> Int {
  at = 1 + @rng.below(tokens.size)
  tokens.insert(at, pick(edit @rng, names + ["\"y\"", "2*3a", "%x41.42", "<see: it. Ends>"]))
  at
}

fn Writer.add_definition(edit self, rule: DrawnRule, indent: Int) {
  @add_line(indent, rule.name + rule.after_name)
  line = @lines.size
  is_extension = @written.any(earlier => earlier.name == rule.name)
  columns = @add_operator(if is_extension { "=/" } else { "=" }, indent)
  token_lines = @add_body(rule, indent, columns.right_side)
  mistake_line = rule.mistake.map(mistake => match mistake {
    :bad_head => line
    :bad_token(at) | :unindented_token(at) => token_lines[at]
  })

  @written.push(Written { name: rule.name, body: rule.body, line, mistake_line, columns })
}

// It may go on a later line than the name.
fn Writer.add_operator(edit self, operator: Str, indent: Int) -> Columns {
  if @one_in(6) {
    @maybe_comment()
    for _ in 0..@rng.below(3) { @add_line(@rng.below(12), pick(edit @rng, comments)) }

    // A page with nothing but a name would be an empty one with that header.
    if @has_header and @one_in(5) { @page_break() }
    @start_line(indent + 2)
  } else {
    @add(pick(edit @rng, ["", " ", "      ", "\t"]))
  }

  equals = @column()
  @add(operator + pick(edit @rng, ["", " ", "  "]))
  Columns { equals, right_side: @column() }
}

// Returns the number of the line that each token begins on.
fn Writer.add_body(edit self, rule: DrawnRule, indent: Int, right_side: Int) -> List<Int> {
  var token_lines = List<Int>(), open_brackets = 0, previous = "/"
  for at, token in rule.tokens {
    if rule.mistake == :unindented_token(at) {
      @maybe_comment()
      if @one_in(5) { @add_line(@rng.below(12), pick(edit @rng, comments)) }
      @start_line(@rng.below(indent + 1))
    } else if at > 0 and @one_in(4) {
      is_unfinished = open_brackets > 0 or previous == "/"
      @break_line(indent, right_side, is_unfinished or token is "/" | ")" | "]")

      // An alternative can start in any column.
      if token == "/" and @one_in(2) {
        @lines[@lines.size - 1] = " ".repeat(@rng.below(indent + 1))
      }
    } else if at > 0 {
      @add(" ")
    }

    token_lines.push(@lines.size)
    @add_token(token, right_side)
    if token.ends_with("(") or token == "[" { open_brackets += 1 }
    if token is ")" | "]" { open_brackets -= 1 }
    previous = token
  }

  if previous != "\"open" { @maybe_comment() }
  token_lines
}

// Prose may be wrapped between its words.
fn Writer.add_token(edit self, token: Str, right_side: Int) {
  for at, word in token.split(' ').list() {
    if at > 0 and token.ends_with(">") and @one_in(4) {
      @start_line(right_side)
    } else if at > 0 {
      @add(" ")
    }

    @add(word)
  }
}
