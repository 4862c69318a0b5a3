// A web page isn't read, since its character references would be taken for a rule's own text.
import scan
import ./xml { eat_through }

pub fn is_web_page(file: Str) -> Bool {
  var input = scan.new(file.trim_prefix("\u{feff}"))
  loop {
    _ = input.eat_chars_while(char => char.is_space())
    if not input.eat("<!--") { break }
    _ = eat_through(edit input, "-->")
  }

  ["<!doctype html", "<html"].any(opening => {
    input.rest.first_bytes(opening.size).equals_no_case_ascii(opening)
  })
}
