// The lines of a draft that may hold rules, and how far they're indented.
import scan

// In XML, several lines of code can have the same number.
pub data Line { number: Int, text: Text, starts_page: Bool = false }

// Lines with no fence between them, or those of one XML element. A rule ends with its passage.
pub data Passage { lines: List<Line> = [], is_marked_abnf: Bool = false }

// Tabs and no-break spaces in the indent become spaces, so that indents can be compared.
pub fn with_plain_indent(text: Str) -> Text {
  var input = scan.new(text)
  columns = width(input.eat_chars_while(char => char is ' ' | '\t' | '\u{a0}'))
  if input.is_at_end() { "" } else { " ".repeat(columns) + input.rest }
}

pub fn width(text: Str) -> Size {
  var columns = 0
  for char in text.chars {
    columns = if char == '\t' { (columns + 1).round_up(8) } else { columns + 1 }
  }

  columns
}

pub fn indent(line: Line) -> Size { line.text.skip(0, " ") }

pub fn is_comment(line: Line) -> Bool { line.text.trim_start().starts_with(";") }
