// Picks the lines that may hold rules out of a draft's XML or Markdown source. Front matter and
// code that's marked as another language are left out, since lines such as `x = 1` are common
// there.
import ./markup/front_matter { without_front_matter }
import ./markup/markdown
import ./markup/xml
import ./passage { Passage }

pub fn passages(draft: Str) -> List<Passage> {
  body = without_front_matter(draft)
  if xml.is_xml(body) { xml.passages(body) } else { markdown.passages(body) }
}
