// Turns a draft's XML or Markdown source into plain text, with every line still at its number. Code
// that's marked as another language is left out, since lines such as `x = 1` are common there.
import scan { Scanner }

// Stands for a line that's left out. Unlike a blank line, it always ends a rule.
const omitted = "."

const word_bytes = ascii_set_where(byte => byte.is_letter() or byte.is_digit() or byte == '-')
const entities = [("&lt;", "<"), ("&gt;", ">"), ("&quot;", "\""), ("&apos;", "'"), ("&amp;", "&")]

pub fn plain_text(draft: Str) -> Text {
  start = draft.trim_prefix("\u{feff}").trim_start()
  is_xml = ["<?xml", "<!DOCTYPE rfc", "<rfc"].any(opening => start.starts_with(opening))
  if is_xml { code_in_xml(draft) } else { without_other_code(draft) }
}

fn may_be_abnf(language: Str) -> Bool {
  name = language.lower_ascii()
  name.contains("bnf") or name is "" | "text" | "txt" | "inline"
}

fn without_other_code(markdown: Str) -> Text {
  var lines = markdown.lines(), other_from: Size? = none
  for at in 0..lines.size {
    language = fence_language(lines[at]) else continue
    if other_from is some(start) and language.is_empty() {
      for inside in start..at { lines[inside] = omitted }
    }

    other_from = if may_be_abnf(language) { none } else { at }
  }

  lines.join("\n")
}

// Returns the word after a Markdown fence, which may be empty, or none if the line isn't a fence.
fn fence_language(line: Str) -> Str? {
  text = line.trim()
  if not text.starts_with("```") and not text.starts_with("~~~") { return none }
  language = text[text.skip(0, ascii_set("`~ "))..]
  if language.skip(0, word_bytes) == language.size { language } else { none }
}

// Keeps only what's in the <sourcecode> and <artwork> elements.
fn code_in_xml(xml: Str) -> Text {
  var input = scan.new(xml), text = "", is_in_code = false
  while not input.is_at_end() {
    start = input.offset()
    var content: Text? = none
    if input.eat("<![CDATA[") {
      content = eat_through(edit input, "]]>")
    } else if input.eat("<!--") {
      _ = eat_through(edit input, "-->")
    } else if input.eat("<") {
      is_in_code = opens_code(eat_through(edit input, ">"))
    } else {
      content = unescaped(input.eat_until('<'))
    }

    if is_in_code and content is some(code) {
      text.add(code)
    } else {
      for _ in 0..input.text_since(start).count("\n") {
        if not is_in_code and text.ends_with("\n") { text.add(omitted) }
        text.add("\n")
      }
    }
  }

  text
}

fn eat_through(edit input: Scanner, end: Str) -> Text {
  inside = copy input.eat_until_text(end)
  _ = input.eat(end)
  inside
}

fn opens_code(tag: Str) -> Bool {
  if tag.words().first() is not some("sourcecode" | "artwork") or tag.ends_with("/") {
    return false
  }

  (_, some(value)) = tag.cut_text("type=") else return true
  language = value.trim_chars(ascii_set("\"'"))
  may_be_abnf(language[..language.skip(0, word_bytes)])
}

fn unescaped(text: Str) -> Text {
  var plain = copy text
  for (entity, character) in entities { plain = plain.replace(entity, character) }
  plain
}
