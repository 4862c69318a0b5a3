// What can be told of a line of ABNF without parsing it: its names, its code and its comment.

pub const name_bytes = ascii_set_where(byte => byte.is_letter() or byte.is_digit() or byte == '-')

// ABNF has no underscores, but a rule that's named with one has to be found before it's reported.
pub const loose_name_bytes = ascii_set_where(byte => name_bytes.has(byte) or byte == '_')

pub fn without_comment(text: Str) -> Str {
  text[..visit_code(text, _ => {})].trim()
}

// Visits each byte of a line that's outside its strings, prose and comment, and the marks around
// those. Returns where the comment begins, or the line's size if it has none.
pub fn visit_code(text: Str, visit: fn(u8)) -> Size {
  var closer: u8? = none
  for at, byte in text.bytes {
    if closer is not none {
      if closer != byte { continue }
      closer = none
    } else if byte == ';' {
      return at
    } else if byte is '"' | '<' {
      closer = if byte == '<' { '>' } else { '"' }
    }

    visit(byte)
  }

  text.size
}
