// The lines that define a rule, and what the first of them looks like.
import unicode
import ./passage { Line, indent, is_comment }
import ./syntax { loose_name_bytes, without_comment }

pub data Definition {
  name: Text,
  is_extension: Bool,  // It's written with `=/`, and so adds alternatives to the rule.
  lines: List<Line>,
  unindented_line: Int? = none,  // the number of the first line that wrongly isn't indented
}

pub fn Definition.source(self) -> Text { @lines.map(line => line.text).join("\n") }

// Whether it's written as a sample message is, with a plain `=` that has no blank on either side.
pub fn Definition.looks_like_sample(self) -> Bool {
  value = @lines[0].text.trim_start().strip_prefix("{@name}=") else return false
  not @is_extension and not [" ", "\t", "\u{a0}"].any(blank => value.starts_with(blank))
}

// Returns the definition that the first of these lines begins, with no lines yet. Its `=` may be on
// a later line than its name.
pub fn definition_at(lines: [Line]) -> Definition? {
  first = try lines.first()
  code = without_comment(first.text)
  name = code[..code.skip(0, loose_name_bytes)]
  if not (try name.trim_chars("_").get(0)).is_letter() { return none }

  var operator = unicode.trim(code[name.size..])
  if operator.is_empty() {
    next = try lines[1..].first_where(line => not is_comment(line))
    if indent(next) > indent(first) { operator = next.text.trim() }
  }

  if not operator.starts_with("=") or operator.starts_with("==") { return none }
  Definition { name, is_extension: operator.starts_with("=/"), lines: [] }
}
