// Picks the code out of a draft's XML source.
import scan { Scanner }
import ../passage { Line, Passage }
import ../syntax { name_bytes }
import ./language { Language }

pub fn is_xml(draft: Str) -> Bool {
  var input = scan.new(draft.trim_prefix("\u{feff}"))
  while input.eat_token("<!--") { _ = eat_through(edit input, "-->") }
  ["<?xml", "<?rfc", "<!DOCTYPE rfc", "<rfc"].any(opening => input.eat_token(opening))
}

// Returns a passage for each <sourcecode> or <artwork> element that may hold ABNF.
pub fn passages(xml: Str) -> List<Passage> {
  var input = scan.new(xml), found = List<Passage>(), number = 1, is_in_code = false
  while not input.is_at_end() {
    start = input.offset()
    if input.eat("<![CDATA[") {
      code = eat_through(edit input, "]]>")
      if is_in_code { add_code(edit found, number, code, is_escaped: false) }
    } else if input.eat("<!--") {
      _ = eat_through(edit input, "-->")
    } else if input.eat("<?") {
      _ = eat_through(edit input, ">")
    } else if input.eat("<") {
      tag = eat_tag(edit input)
      if tag is not :other {
        is_in_code = tag is :starts_abnf(_)
        if tag is :starts_abnf(is_marked_abnf) {
          found.push(Passage { lines: [Line { number, text: "" }], is_marked_abnf })
        }
      }
    } else {
      code = input.eat_until('<')
      if is_in_code { add_code(edit found, number, code, is_escaped: true) }
    }

    number += input.text_since(start).count("\n")
  }

  for edit each in found {
    for edit line in each.lines { line.text = line.text.trim_chars("\r") }
  }

  found
}

// Carries on the last line with code that starts on line `number` of the source.
fn add_code(edit found: List<Passage>, number: Int, code: Str, is_escaped: Bool) {
  edit lines = found[found.size - 1].lines
  for offset, source in code.split('\n').list() {
    text: Text = if is_escaped { unescaped(source) } else { source }

    // A character reference can end a line as well.
    for at, part in text.split('\n').list() {
      if offset > 0 or at > 0 { lines.push(Line { number, text: "" }) }
      edit last = lines[lines.size - 1]
      if last.text.is_blank() { last.number = number + offset }
      last.text.add(part)
    }
  }
}

pub fn eat_through(edit input: Scanner, end: Str) -> Text {
  inside = copy input.eat_until_text(end)
  _ = input.eat(end)
  inside
}

type Tag =
  | starts_abnf(is_marked: Bool)  // It opens code that may be ABNF.
  | ends_abnf                     // It's any other tag of <sourcecode> or <artwork>.
  | other                         // Code goes on past it, as it does past a cross-reference.

// Reads the rest of a tag.
fn eat_tag(edit input: Scanner) -> Tag {
  var language = Language.maybe_abnf
  is_closing = input.eat("/")
  is_code = input.eat_while(name_bytes) is "sourcecode" | "artwork"
  while input.skip_to_token() is some(next) and next is not '>' {
    name = copy input.eat_until_one_of(ascii_set("=>/")).trim()
    if not input.eat("=") { break }
    quote = if input.eat_token("'") { "'" } else if input.eat_token("\"") { "\"" } else { break }
    value = eat_through(edit input, quote)
    if name == "type" { language = Language.named(value) }
  }

  is_empty = eat_through(edit input, ">").ends_with("/")
  if not is_code { return :other }
  if is_closing or is_empty or language is :other { return :ends_abnf }
  :starts_abnf(language is :abnf)
}

fn unescaped(text: Str) -> Text {
  parts = text.split('&').list()
  var plain = copy parts[0]
  for part in parts[1..] {
    if part.cut(';') is (name, some(rest)) and character_named(name) is some(char) {
      plain.add("{char}{rest}")
    } else {
      plain.add("&{part}")
    }
  }

  plain
}

fn character_named(name: Str) -> Char? {
  number = match name {
    "lt" => return '<'
    "gt" => return '>'
    "quot" => return '"'
    "apos" => return '\''
    "amp" => return '&'
    "nbsp" => return '\u{a0}'  // The template for drafts declares it.
    _ if name.starts_with("#x") => try name[2..].parse_digits(16)
    else => try (try name.strip_prefix("#")).parse_digits(10)
  }

  Char.of(try u32.of(number))
}
