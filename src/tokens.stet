// Picks the names and literals out of a definition without parsing it, so that they can be found
// even in one that can't be read.
import scan
import ./draft { Definition, loose_name_bytes }

pub type Token =
  | name(Text)
  | string(Text)  // without its quotes
  | value(Text)   // as it's written, such as %d13.10

const value_bytes = ascii_set_where(byte => loose_name_bytes.has(byte) or byte is '%' | '.')

// Returns those on the right side.
pub fn of(definition: Definition) -> List<Token> {
  source = definition.source()
  var input = scan.new(source, scan.Comments { line: ";" }), tokens = List<Token>()
  _ = input.eat_word(loose_name_bytes)
  while input.skip_to_token() is some(next) {
    if next.is_letter() or next == '_' {
      tokens.push(:name(input.eat_while(loose_name_bytes)))
    } else if next == '%' {
      tokens.push(:value(input.eat_while(value_bytes)))
    } else if input.eat("\"") {
      tokens.push(:string(input.eat_until_one_of(ascii_set("\"\n"))))
      _ = input.eat("\"")
    } else if input.eat("<") {
      _ = input.eat_until('>')
    } else {
      _ = input.next()
    }
  }

  tokens
}
