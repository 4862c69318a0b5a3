// How examples, characters and links are written. Text is quoted, with C's escapes, so that spaces
// and control characters can be seen.
import ./catalog { Catalog, Finding }
import ./document { Problem }
import ./example { Example, huge }
import ./expression { hex }
import ./grammar { Rule, RuleId }
import ./network { NodeId, Range, Symbol, is_character }
import ./span { Row, Span, words }

// Says in short what was found for a rule or an alternative.
pub fn findings(catalog: Catalog, node: NodeId) -> Row {
  first = finding(catalog, catalog.finding(node))
  second = match catalog.second_finding(node) {
    none => return first
    some(:outline(example)) => words("in outline: ", :gap) + quoted(catalog, example)
    some(found) => finding(catalog, found)
  }

  first + words(", or else ", :muted) + second
}

fn finding(catalog: Catalog, found: Finding) -> Row {
  match found {
    :shortest(example) => quoted(catalog, example)
    :shortest_known(example) => quoted(catalog, example) + words(" (shortest known)", :gap)
    :outline(example) => words("none, but in outline: ", :gap) + quoted(catalog, example)
    :too_long => words("too long to show: 10^18 characters or more", :warning)
    :endless => words("none, since it never finishes expanding", :warning)
  }
}

// An outline's placeholders go outside the quotes.
fn quoted(catalog: Catalog, example: Example) -> Row {
  if example.size == 0 {
    return [Span { text: "\"\"", tone: :literal }] + words(" (empty)", :muted)
  }

  var row = Row()
  for run in example.start().chunks_by(symbol => is_character(symbol)) {
    if not row.is_empty() { row.push(Span { text: " " }) }
    gaps = run.filter_map(symbol => catalog.translation.gap_for(symbol)?.label)
    row.append(if gaps.is_empty() { string(run) } else { words(gaps.join(" "), :gap) })
  }

  left_out = example.size - example.start().size
  if left_out > 0 {
    bound = if example.size == huge { "at least " } else { "" }
    row.append(words(" and {bound}{left_out.with_commas()} more", :muted))
  }

  row
}

fn string(symbols: [Symbol]) -> Row {
  quote = Span { text: "\"", tone: :literal }
  var row: Row = [quote]
  for symbol in symbols {
    text = character(symbol)
    add_joined(edit row, Span { text, tone: if text.size > 1 { :escape } else { :literal } })
  }

  add_joined(edit row, quote)
  row
}

// Escapes stay apart, so that wrapping doesn't cut one in two.
fn add_joined(edit row: Row, take next: Span) {
  edit last = row[row.size - 1]
  if last.tone is :literal and next.tone is :literal {
    last.text += next.text
  } else {
    row.push(next)
  }
}

fn character(symbol: Symbol) -> Text {
  match symbol {
    '\t' => `\t`
    '\n' => `\n`
    '\r' => `\r`
    '"' => `\"`
    '\\' => `\\`
    ' '..='~' => "{Char(u8(symbol))}"
    0..=0xff => "\\x{hex(u32(symbol))}"
    else => "\\u\{{hex(u32(symbol))}}"
  }
}

pub fn ranges(all: [Range]) -> Row {
  var texts = List<Text>()
  for range in all {
    (low, high) = ("\"{character(range.low)}\"", "\"{character(range.high)}\"")
    match range.high - range.low {
      0 => texts.push(low)
      1 => texts.extend([low, high])
      else => texts.push("{low}-{high}")
    }
  }

  span.separated(texts.map(text => Span { text, tone: :literal }))
}

pub fn links(catalog: Catalog, ids: [RuleId]) -> Row {
  span.separated(ids.map(id => Span {
    text: catalog.grammar.rules[id].name,
    tone: :rule,
    link: id,
  }))
}

pub fn problem(rule: Rule, found: Problem) -> Text {
  place = if found.document == rule.document { "" } else { " of {document_name(found.document)}" }
  "line {found.line}{place}: {found.message}"
}

pub fn document_name(label: Text?) -> Text { label else "the draft" }
