// Reads Markdown's fences. A plain draft is read the same way, since nothing tells the two apart.
import ../passage { Line, Passage }
import ../syntax { name_bytes }
import ./language { Language }

// A line of Markdown that opens or closes a block of code. Its language may be empty.
type Fence { marks: Str, language: Str, starts_item: Bool }

fn Fence.closes(self, opening: Fence) -> Bool {
  @language.is_empty() and not @starts_item and @marks.starts_with(opening.marks)
}

// A block that has a language, and whose closing fence hasn't come yet.
type OpenBlock { opening: Fence, language: Language, first_passage: Size }

// Each fence begins a passage. Another language's passages are dropped when their block is closed,
// so that a stray opening doesn't hide the rest of the draft.
pub fn passages(markdown: Str) -> List<Passage> {
  var found: List<Passage> = [Passage {}], open: OpenBlock? = none
  for at, text in markdown.lines() {
    fence = fence_in(text) else {
      found[found.size - 1].lines.push(Line { number: at + 1, text })
      continue
    }

    if open is some(block) and fence.closes(block.opening) {
      if block.language is :other { found.truncate(block.first_passage) }
      open = none
    } else if not fence.language.is_empty() and open?.language != :other {
      language = Language.named(fence.language)
      open = OpenBlock { opening: fence, language, first_passage: found.size }
    }

    found.push(Passage { is_marked_abnf: open?.language == :abnf })
  }

  found
}

fn fence_in(line: Str) -> Fence? {
  var text = line.trim(), starts_item = false
  while after_list_marker(text) is some(rest) { (text, starts_item) = (rest, true) }
  if not text.starts_with("```") and not text.starts_with("~~~") { return none }
  marks = text[..text.skip(0, if text[0] == '`' { ascii_set("`") } else { ascii_set("~") })]
  info = text[marks.size..].trim()
  if info.is_empty() { return Fence { marks, language: "", starts_item } }

  // Backticks can quote within a line, and a plain draft's pictures have tildes.
  is_other_use = if text[0] == '`' { info.has('`') } else { is_in_picture(info) }
  language = try info[info.skip(0, ascii_set("\{. \t"))..].words().first()
  if is_other_use or not name_bytes.has(language[0]) { return none }
  Fence { marks, language, starts_item }
}

fn after_list_marker(text: Str) -> Str? {
  digits = text.skip(0, ascii_set("0123456789"))
  mark = try text.get(digits)
  is_marker = if digits == 0 { mark is '-' | '*' | '+' } else { mark is '.' | ')' }
  if not is_marker or text.get(digits + 1) is not some(' ' | '\t') { return none }
  text[digits + 1..].trim_start()
}

// Whether what follows some tildes is a picture's label, and not a language with its attributes.
fn is_in_picture(info: Str) -> Bool {
  has_attributes = info.has('=') or info.has('{')
  if has_attributes { info.contains("~~") } else { info.has('~') or info.words().count() > 1 }
}
