// Picks the lines that may hold rules out of a draft's XML or Markdown source. Front matter and
// code that's marked as another language are left out, since lines such as `x = 1` are common
// there.
import ./markup/front_matter { without_front_matter }
import ./markup/markdown { without_other_code }
import ./markup/xml { code_in_xml, is_xml }
import ./passage { Line }

pub fn lines_of(draft: Str) -> List<Line> {
  body = without_front_matter(draft)
  if is_xml(body) { code_in_xml(body) } else { without_other_code(body) }
}
