// Takes out each page's footer and header, since a page can end in the middle of a rule.
import unicode
import ./definition { definition_at }
import ./passage { Line, with_plain_indent }
import ./syntax { without_comment }

// The blank lines around a break go too, and the lines that are kept get plain indents.
pub fn without_page_breaks(lines: [Line]) -> List<Line> {
  plain = lines.map(line => Line { ..line, text: with_plain_indent(line.text.replace("\x0c", "")) })
  var kept = List<Line>(), is_in_break = false, is_after_footer = false
  for at, line in lines {
    text = plain[at].text
    ends_page = is_footer(text)
    if ends_page or line.text.has('\x0c') {
      while kept.last() is some(last) and last.text.is_blank() { _ = kept.pop() }
      is_in_break = true
    }

    if is_in_break and text.is_blank() { continue }
    is_in_header_place = is_after_footer and may_be_header(plain[at..])
    is_after_footer = ends_page
    if is_in_break and (ends_page or is_in_header_place or is_header(text)) { continue }
    kept.push(Line { ..plain[at], starts_page: is_in_break })
    is_in_break = false
  }

  kept
}

fn is_footer(text: Str) -> Bool {
  lower = text.trim().lower_ascii()
  (before, some(page)) = lower.cut_text("[page ") else return false

  // A rule's comment may cite a page too, but doesn't set it apart.
  if before.has(';') and not before.ends_with("  ") { return false }
  not text.has('=') and page.strip_suffix("]") is some(number) and number.to_u64() is not none
}

// Whether the first of these lines is the header, given that it's the first one after a footer.
fn may_be_header(lines: [Line]) -> Bool {
  start = lines[0].text.chars.first() else return false
  (unicode.is_letter(start) or unicode.is_digit(start)) and definition_at(lines) is none
}

fn is_header(text: Str) -> Bool {
  if ends_in_date(text) and not text.has(';') { return true }

  // One word alone may be a rule's name, with its `=` on the next line.
  if text.has('=') or not without_comment(text).has(' ') { return false }

  start = text.lower_ascii()
  ["rfc ", "internet-draft", "internet draft", "draft-"].any(word => start.starts_with(word))
}

const months: List<Text> = [
  "jan", "feb", "mar", "apr", "may", "jun", "jul", "aug", "sep", "oct", "nov", "dec",
]

// As in "May 2027" or "Jan. 7, 2027". No line of ABNF ends in a number that stands alone.
fn ends_in_date(text: Str) -> Bool {
  words = text.words().list()
  year = words.last() else return false
  has_month = words.last_items(3).any(word => months.has(word.first_bytes(3).lower_ascii()))
  has_month and year.size == 4 and year.to_u64() is not none
}
