// Finds the document that some prose cites, as in <host, see [URI], Section 3.2.2>.
import ./syntax { loose_name_bytes }

const label_bytes =
  ascii_set_where(byte => byte.is_letter() or byte.is_digit() or byte is '-' | '.')

const punctuation = ascii_set_where(byte => not loose_name_bytes.has(byte))

pub data Citation {
  document: Size,
  first_word: Text?,  // the prose's, unless that's the citation
  has_comma: Bool,    // after the first word
}

pub fn is_label(text: Str) -> Bool {
  text.get(0) is some(first) and first.is_letter() and text.skip(0, label_bytes) == text.size
}

// Returns the first citation of any of the documents, whose keys are their labels in lower case.
pub fn first_in(prose: Str, documents: Map<Text, Size>) -> Citation? {
  text = prose.replace("\u{a0}", " ")
  lower = text.lower_ascii()
  for at, byte in lower.bytes {
    label = match byte {
      '[' => bracketed(lower[at + 1..])
      'r' if at == 0 or not loose_name_bytes.has(lower[at - 1]) => rfc_label(lower[at..])
      else => none
    }

    if label is some(key) and documents.get(key) is some(document) {
      return citation_after(text[..at].trim(), document)
    }
  }

  none
}

fn bracketed(after_bracket: Str) -> Text? {
  end = after_bracket.skip(0, label_bytes)
  if after_bracket.get(end) == ']' { after_bracket[..end] } else { none }
}

// Returns rfc3986 if the text begins with the whole words rfc3986 or rfc 3986.
fn rfc_label(text: Str) -> Text? {
  rest = (try text.strip_prefix("rfc")).trim_start()
  number = rest[..rest.skip(0, loose_name_bytes)]
  if number.is_empty() or not number.bytes.all(byte => byte.is_digit()) { return none }
  "rfc{number}"
}

fn citation_after(words: Str, document: Size) -> Citation {
  end = words.find_in(ascii_set(" ,")) else words.size
  word = words[..end].trim_chars(punctuation)
  Citation {
    document,
    first_word: if word.is_empty() { none } else { word },
    has_comma: words[end..].trim_start().starts_with(","),
  }
}
