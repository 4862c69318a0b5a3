// Leaves out the settings that a draft may begin with, such as `name = "Internet-Draft"`.

// Blank lines take its place, so that the other lines keep their numbers.
pub fn without_front_matter(draft: Str) -> Text {
  lines = draft.lines()
  start = lines.find_where(line => not line.is_blank()) else return draft
  mark = ["%%%", "+++"].first_where(each => is_just(lines[start], each)) else return draft
  inside = lines[start + 1..].find_where(line => is_just(line, mark)) else return draft
  end = start + inside + 2
  "\n".repeat(end) + lines[end..].join("\n")
}

fn is_just(line: Str, mark: Str) -> Bool {
  line.strip_prefix(mark) is some(rest) and rest.is_blank()
}
