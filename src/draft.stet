// Finds the definitions of rules among a draft's prose and page breaks. It only decides which lines
// belong to which rule, and doesn't parse them.
import ./definition { Definition, definition_at }
import ./markup
import ./page_breaks { without_page_breaks }
import ./passage { Line, Passage, indent, is_comment, width }
import ./syntax { name_bytes, visit_code, without_comment }
import ./tokens

// A definition that the next line may still belong to.
type OpenDefinition {
  definition: Definition,
  is_marked_abnf: Bool,
  open_brackets: Int = 0,
  ends_in_operator: Bool = false,
  is_in_prose: Bool = false,  // The last line left a < open.
  right_side: Size? = none,   // the column where it begins, once the `=` has been seen
  // These say what has come since its last line, even if a comment that stands apart came later.
  is_after_blank: Bool = false,
  is_after_page_break: Bool = false,
  has_unindented_name: Bool = false,  // One of its lines that aren't indented begins with a name.
}

pub fn definitions(draft: Str) -> List<Definition> {
  markup.passages(draft).flat_map(each => definitions_in(each))
}

fn definitions_in(passage: Passage) -> List<Definition> {
  lines = without_page_breaks(passage.lines)
  var found = List<Definition>(), open: OpenDefinition? = none
  for at, line in lines {
    if definition_at(lines[at..]) is some(definition) {
      if open.take() is some(previous) { found.push(previous.definition) }
      var started = OpenDefinition { definition, is_marked_abnf: passage.is_marked_abnf }
      started.add(line)
      open = started
    } else if edit open is some(current) and not current.offer(lines[at..]) {
      found.push(current.definition)
      open = none
    }
  }

  if open is some(last) { found.push(last.definition) }
  found
}

// Adds the first of these lines if it's part of the definition. Returns false if the definition
// ended before it.
fn OpenDefinition.offer(edit self, lines: [Line]) -> Bool {
  line = lines[0]
  if line.starts_page { @is_after_page_break = true }
  if line.text.is_blank() {
    @is_after_blank = true
  } else if is_comment(line) {
    // A comment never ends a rule, but one that stands apart is about something else.
    if not @is_after_blank and indent(line) > indent(@definition.lines[0]) { @add(line) }
  } else if @is_continued_by(lines) {
    @add(line)
  } else if not @is_after_blank and not @is_after_page_break and @is_unindented_abnf(lines) {
    @add_unindented(line)
  } else {
    return false
  }

  true
}

// Whether the first of these lines, which isn't indented, looks like more of the definition.
fn OpenDefinition.is_unindented_abnf(self, lines: [Line]) -> Bool {
  text = lines[0].text.trim()
  if @is_end_of_code(lines[0]) or is_name_before_equals(lines) { return false }

  // Prose may be wrapped, but a < that nothing closes is something else.
  if not tokens.are_abnf(@carried_on(text)) {
    if not tokens.are_abnf(@carried_on("{text}>")) { return false }
    is_reported = @definition.unindented_line is not none
    if not is_reported and not @paragraph_at(lines)[text.size..].has('>') { return false }
  }

  // A name may begin a sentence that ends on a later line. That's only looked for from the first
  // one, since to read a paragraph from each of its lines would take quadratic time.
  may_begin_sentence = text[0].is_letter() and not @has_unindented_name
  not if may_begin_sentence { @is_english(@paragraph_at(lines)) } else { @is_english(text) }
}

// Whether the line keeps what's under it out of the paragraph above, as a fence does.
fn OpenDefinition.is_end_of_code(self, line: Line) -> Bool {
  is_marker = without_comment(line.text) is "<CODE ENDS>" or line.text == "."
  is_marker and indent(line) <= indent(@definition.lines[0])
}

// ABNF allows a line of spaces between a name and its `=`. No rule is found there, but the name is
// no mistake in the rule above.
fn is_name_before_equals(lines: [Line]) -> Bool {
  code = without_comment(lines[0].text)
  if code.skip(0, name_bytes) < code.size { return false }
  next = lines[1..].first_where(line => not without_comment(line.text).is_empty()) else return false
  indent(next) > indent(lines[0]) and next.text.trim().starts_with("=")
}

// ABNF continues a rule on lines that are indented further. Drafts also indent their prose, so
// after a blank line or a page break it takes more evidence than that, such as code that's marked
// as ABNF.
fn OpenDefinition.is_continued_by(self, lines: [Line]) -> Bool {
  (first, line) = (@definition.lines[0], lines[0])
  code = line.text.trim()
  needs_previous = code[0] is '/' | ')' | ']'
  if indent(line) <= indent(first) {
    // A paragraph may begin with a path, but not with a slash alone.
    return if @is_after_blank { code.words().first() == "/" } else { needs_previous }
  }

  is_unfinished = @ends_in_operator or @open_brackets > 0
  if needs_previous or is_unfinished { return true }

  // A page break may hide a blank line, but only straight above the page's first line. So this
  // doesn't ask `is_after_page_break`, which is still true under a comment that starts the page.
  if not @is_after_blank and not line.starts_page { return true }

  is_under_elements = @right_side is some(column) and indent(line) >= column
  may_join = @is_marked_abnf or is_under_elements or not @is_after_blank
  may_join and not @is_english(@paragraph_at(lines))
}

// Returns the first of these lines and those that go with it, as one line.
fn OpenDefinition.paragraph_at(self, lines: [Line]) -> Text {
  var paragraph = copy lines[0].text.trim()
  for at in 1..lines.size {
    line = lines[at]
    is_apart = line.text.is_blank() or line.starts_page or indent(line) < indent(lines[0])
    if is_apart or @is_end_of_code(line) or definition_at(lines[at..]) is not none { break }
    paragraph.add(" {line.text.trim()}")
  }

  paragraph
}

// Whether it's a caption, or has a word that ends in a full stop or a colon, as none does in ABNF.
// What's in doubt is kept in the rule, where it's reported rather than lost.
fn OpenDefinition.is_english(self, paragraph: Str) -> Bool {
  var code = List<u8>()
  _ = visit_code(@carried_on(paragraph), byte => code.push(byte))
  words = code.words().list()
  if words is ["Figure" | "Table", number, ..] and number[0].is_digit() { return true }
  paragraph[0].is_letter() and words.any(word => word is [_, .., '.' | ':'])
}

// Puts back the < that the last line left open.
fn OpenDefinition.carried_on(self, text: Str) -> Text {
  if @is_in_prose { "<{text}" } else { text }
}

fn OpenDefinition.add(edit self, line: Line) {
  @definition.lines.push(line)
  (@is_after_blank, @is_after_page_break) = (false, false)
  if @right_side is none { @right_side = right_side_of(line.text) }

  _ = visit_code(@carried_on(line.text), byte => {
    if byte is '<' | '>' { @is_in_prose = byte == '<' }
    if byte is '(' | '[' { @open_brackets += 1 }
    if byte is ')' | ']' { @open_brackets -= 1 }
    if not byte.is_space() { @ends_in_operator = byte is '/' | '=' }
  })
}

// All that's wrong with the line is its indent. It's kept so that it can be reported.
fn OpenDefinition.add_unindented(edit self, line: Line) {
  @definition.unindented_line = @definition.unindented_line else line.number
  if line.text.trim()[0].is_letter() { @has_unindented_name = true }
  @add(line)
}

// Returns the column after the line's `=` and the space that follows it, if it has them.
fn right_side_of(text: Str) -> Size? {
  equals = try text[..visit_code(text, _ => {})].find('=')
  column = width(text[..equals]) + 1
  if text.get(equals + 1) is none | some(' ' | '\t' | '/') { column + 1 } else { column }
}
