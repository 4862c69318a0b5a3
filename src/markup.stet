// Picks the lines that may hold rules out of a draft's XML or Markdown source. Front matter and
// code that's marked as another language are left out, since lines such as `x = 1` are common
// there.
import scan { Scanner }
import ./passage { Line }
import ./syntax { name_bytes }

// Stands for what's left out. Unlike a blank line, it always ends a rule.
pub const omitted = "."

pub fn lines_of(draft: Str) -> List<Line> {
  body = without_front_matter(draft)
  if is_xml(body) { code_in_xml(body) } else { without_other_code(body) }
}

// Blank lines take its place, so that the other lines keep their numbers.
fn without_front_matter(draft: Str) -> Text {
  lines = draft.lines()
  start = lines.find_where(line => not line.is_blank()) else return draft
  mark = ["%%%", "+++"].first_where(each => is_just(lines[start], each)) else return draft
  inside = lines[start + 1..].find_where(line => is_just(line, mark)) else return draft
  end = start + inside + 2
  "\n".repeat(end) + lines[end..].join("\n")
}

fn is_just(line: Str, mark: Str) -> Bool {
  line.strip_prefix(mark) is some(rest) and rest.is_blank()
}

// A web page isn't read, since its character references would be taken for a rule's own text.
pub fn is_web_page(file: Str) -> Bool {
  var input = scan.new(file.trim_prefix("\u{feff}"))
  loop {
    _ = input.eat_chars_while(char => char.is_space())
    if not input.eat("<!--") { break }
    _ = eat_through(edit input, "-->")
  }

  ["<!doctype html", "<html"].any(opening => {
    input.rest.first_bytes(opening.size).equals_no_case_ascii(opening)
  })
}

fn is_xml(draft: Str) -> Bool {
  var input = scan.new(draft.trim_prefix("\u{feff}"))
  while input.eat_token("<!--") { _ = eat_through(edit input, "-->") }
  ["<?xml", "<?rfc", "<!DOCTYPE rfc", "<rfc"].any(opening => input.eat_token(opening))
}

fn marks_abnf(language: Str) -> Bool { language.lower_ascii().starts_with("abnf") }

// Drafts often call ABNF just BNF, but EBNF is another language.
fn may_be_abnf(language: Str) -> Bool {
  lower = language.lower_ascii()
  if lower.starts_with("text/plain") { return true }
  subtype = lower.trim_prefix("text/")
  name = subtype[..subtype.skip(0, name_bytes)]
  name.contains("abnf")
    or name.starts_with("bnf")
    or name is "" | "text" | "txt" | "plaintext" | "inline"
}

// A line of Markdown that opens or closes a block of code. Its language may be empty.
type Fence { marks: Str, language: Str, starts_item: Bool }

fn Fence.closes(self, opening: Fence) -> Bool {
  @language.is_empty() and not @starts_item and @marks.starts_with(opening.marks)
}

fn without_other_code(markdown: Str) -> List<Line> {
  var lines = List<Line>(), other_code: (Size, Fence)? = none, abnf: Fence? = none
  for at, text in markdown.lines() {
    lines.push(Line { number: at + 1, text, is_marked_abnf: abnf is not none })
    fence = fence_in(text) else continue
    lines[at].text = omitted
    if other_code is some((start, opening)) {
      if not fence.closes(opening) { continue }
      for inside in start..at { lines[inside].text = omitted }
      other_code = none
    } else if not fence.language.is_empty() {
      abnf = if marks_abnf(fence.language) { fence } else { none }
      if not may_be_abnf(fence.language) { other_code = (at, fence) }
    } else if abnf is some(opening) and fence.closes(opening) {
      abnf = none
    }
  }

  lines
}

fn fence_in(line: Str) -> Fence? {
  var text = line.trim(), starts_item = false
  while after_list_marker(text) is some(rest) { (text, starts_item) = (rest, true) }
  if not text.starts_with("```") and not text.starts_with("~~~") { return none }
  marks = text[..text.skip(0, if text[0] == '`' { ascii_set("`") } else { ascii_set("~") })]
  info = text[marks.size..].trim()
  if info.is_empty() { return Fence { marks, language: "", starts_item } }

  // Backticks can quote within a line, and a plain draft's pictures have tildes.
  is_other_use = if text[0] == '`' { info.has('`') } else { is_in_picture(info) }
  language = try info[info.skip(0, ascii_set("\{. \t"))..].words().first()
  if is_other_use or not name_bytes.has(language[0]) { return none }
  Fence { marks, language, starts_item }
}

fn after_list_marker(text: Str) -> Str? {
  digits = text.skip(0, ascii_set("0123456789"))
  mark = try text.get(digits)
  is_marker = if digits == 0 { mark is '-' | '*' | '+' } else { mark is '.' | ')' }
  if not is_marker or text.get(digits + 1) is not some(' ' | '\t') { return none }
  text[digits + 1..].trim_start()
}

// Whether what follows some tildes is a picture's label, and not a language with its attributes.
fn is_in_picture(info: Str) -> Bool {
  has_attributes = info.has('=') or info.has('{')
  if has_attributes { info.contains("~~") } else { info.has('~') or info.words().count() > 1 }
}

// Keeps only what's in the <sourcecode> and <artwork> elements.
fn code_in_xml(xml: Str) -> List<Line> {
  var input = scan.new(xml), lines = List<Line>(), number = 1, is_in_code = false
  while not input.is_at_end() {
    start = input.offset()
    if input.eat("<![CDATA[") {
      code = eat_through(edit input, "]]>")
      if is_in_code { add_code(edit lines, number, code, is_escaped: false) }
    } else if input.eat("<!--") {
      _ = eat_through(edit input, "-->")
    } else if input.eat("<?") {
      _ = eat_through(edit input, ">")
    } else if input.eat("<") {
      tag = eat_tag(edit input)
      if tag is not :other {
        if is_in_code { lines.push(Line { number, text: omitted }) }
        is_in_code = tag is :starts_abnf(_)
        if tag is :starts_abnf(is_marked_abnf) {
          lines.push(Line { number, text: "", is_marked_abnf })
        }
      }
    } else {
      code = input.eat_until('<')
      if is_in_code { add_code(edit lines, number, code, is_escaped: true) }
    }

    number += input.text_since(start).count("\n")
  }

  for edit line in lines { line.text = line.text.trim_chars("\r") }
  lines
}

// Carries on the last line with code that starts on line `number` of the source.
fn add_code(edit lines: List<Line>, number: Int, code: Str, is_escaped: Bool) {
  is_marked_abnf = lines[lines.size - 1].is_marked_abnf
  for offset, source in code.split('\n').list() {
    text: Text = if is_escaped { unescaped(source) } else { source }

    // A character reference can end a line as well.
    for at, part in text.split('\n').list() {
      if offset > 0 or at > 0 { lines.push(Line { number, text: "", is_marked_abnf }) }
      edit last = lines[lines.size - 1]
      if last.text.is_blank() { last.number = number + offset }
      last.text.add(part)
    }
  }
}

fn eat_through(edit input: Scanner, end: Str) -> Text {
  inside = copy input.eat_until_text(end)
  _ = input.eat(end)
  inside
}

type Tag =
  | starts_abnf(is_marked: Bool)  // It opens code that may be ABNF.
  | ends_abnf                     // It's any other tag of <sourcecode> or <artwork>.
  | other                         // Code goes on past it, as it does past a cross-reference.

// Reads the rest of a tag.
fn eat_tag(edit input: Scanner) -> Tag {
  var language = ""
  is_closing = input.eat("/")
  is_code = input.eat_while(name_bytes) is "sourcecode" | "artwork"
  while input.skip_to_token() is some(next) and next is not '>' {
    name = copy input.eat_until_one_of(ascii_set("=>/")).trim()
    if not input.eat("=") { break }
    quote = if input.eat_token("'") { "'" } else if input.eat_token("\"") { "\"" } else { break }
    value = eat_through(edit input, quote)
    if name == "type" { language = value }
  }

  is_empty = eat_through(edit input, ">").ends_with("/")
  if not is_code { return :other }
  if is_closing or is_empty or not may_be_abnf(language) { return :ends_abnf }
  :starts_abnf(marks_abnf(language))
}

fn unescaped(text: Str) -> Text {
  parts = text.split('&').list()
  var plain = copy parts[0]
  for part in parts[1..] {
    if part.cut(';') is (name, some(rest)) and character_named(name) is some(char) {
      plain.add("{char}{rest}")
    } else {
      plain.add("&{part}")
    }
  }

  plain
}

fn character_named(name: Str) -> Char? {
  number = match name {
    "lt" => return '<'
    "gt" => return '>'
    "quot" => return '"'
    "apos" => return '\''
    "amp" => return '&'
    "nbsp" => return '\u{a0}'  // The template for drafts declares it.
    _ if name.starts_with("#x") => try name[2..].parse_digits(16)
    else => try (try name.strip_prefix("#")).parse_digits(10)
  }

  Char.of(try u32.of(number))
}
