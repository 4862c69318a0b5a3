// Picks the names, literals and misplaced repeats out of a definition without parsing it, so that
// they can be found even in one that can't be read. It also tells a line of ABNF from other text.
import scan { Scanner }
import ./definition { Definition }
import ./syntax { loose_name_bytes, name_bytes }

pub type Token =
  | name(Text)
  | string(Text)             // without its quotes
  | value(Text)              // as it's written, such as %d13.10
  | loose_repeat(line: Int)  // It doesn't touch what it repeats.

const repeat_bytes = ascii_set("0123456789*#")
const value_bytes = ascii_set_where(byte => loose_name_bytes.has(byte) or byte is '%' | '.')

// Returns those on the right side.
pub fn of(definition: Definition) -> List<Token> {
  source = definition.source()
  var input = scan.new(source, scan.Comments { line: ";" }), tokens = List<Token>()
  var lines_passed = 0, counted_to = 0
  _ = input.eat_word(loose_name_bytes)
  while input.skip_to_token() is some(next) {
    if next.is_letter() or next == '_' {
      tokens.push(:name(input.eat_while(loose_name_bytes)))
    } else if next == '%' {
      tokens.push(:value(input.eat_while(value_bytes)))
    } else if repeat_bytes.has(next) {
      input.skip_while(repeat_bytes)
      if not is_at_separator(input) { continue }
      lines_passed += input.text_since(counted_to).count("\n")
      counted_to = input.offset()
      tokens.push(:loose_repeat(definition.lines[lines_passed].number))
    } else if input.eat("\"") {
      tokens.push(:string(input.eat_until_one_of(ascii_set("\"\n"))))
      _ = input.eat("\"")
    } else if input.eat("<") {
      _ = input.eat_until('>')
    } else {
      _ = input.next()
    }
  }

  tokens
}

// Whether a blank, a comment or a line's end comes next.
pub fn is_at_separator(input: Scanner) -> Bool {
  next = input.peek() else return true
  next.is_space() or next == ';'
}

// Whether a line has only ABNF's tokens and comments, in whatever order.
pub fn are_abnf(line: Str) -> Bool {
  var input = scan.new(line, scan.Comments { line: ";" })
  while input.skip_to_token() is not none and input.next() is some(next) {
    is_token = match next {
      'a'..='z' | 'A'..='Z' => {
        input.skip_while(name_bytes)
        true
      }
      '"' | '<' => {
        _ = input.eat_until(if next == '<' { '>' } else { '"' })
        input.next() is not none
      }
      '%' => {
        written = input.eat_while(value_bytes).lower_ascii()
        if written is "s" | "i" { input.peek() == '"' } else { is_value(written) }
      }
      '0'..='9' | '*' | '#' | '(' | ')' | '[' | ']' | '/' | '\u{a0}' => true
      else => false
    }

    if not is_token { return false }
  }

  true
}

// It's given what follows the %, in lower case.
fn is_value(written: Str) -> Bool {
  radix = match written.get(0) {
    some('x') => 16
    some('d') => 10
    some('b') => 2
    else => return false
  }

  written[1..].split_in(ascii_set(".-")).all(number => {
    not number.is_empty() and number.chars.all(digit => digit.to_digit(radix) is not none)
  })
}
