// Text that's marked with what it is, and not yet with colors, and how it's fitted to a width.
import extra/tui { display_width }
import ./grammar { RuleId }

pub type Tone = plain | heading | muted | literal | escape | rule | gap | warning

pub data Span { text: Text, tone: Tone = :plain, link: RuleId? = none }

pub type Row = List<Span>

pub fn width_of(row: [Span]) -> Int { row.sum(span => display_width(span.text)) }

// Cuts text into pieces that fit the width. Each has at least one character, even if that doesn't.
pub fn pieces(text: Str, width: Int) -> List<Text> {
  var done = List<Text>(), piece = "", used = 0
  for char in text.chars {
    needed = display_width("{char}")
    if used > 0 and used + needed > width {
      done.push(replace(edit piece, ""))
      used = 0
    }

    piece.push_char(char)
    used += needed
  }

  done.push(piece)
  done
}

// Returns a span for each word and each space between, so that `wrap` can break there.
pub fn words(text: Str, tone: Tone = :plain) -> Row {
  separated(text.split(' ').map(word => Span { text: word, tone }))
}

// Puts a space between the spans.
pub fn separated(spans: [Span]) -> Row {
  var row = Row()
  for span in spans {
    if not row.is_empty() { row.push(Span { text: " " }) }
    row.push(span)
  }

  row
}

// Breaks a row between its spans, or inside one that's too wide for a row of its own. A plain space
// is dropped at a break, but one that's part of an example isn't.
pub fn wrap(spans: [Span], width: Int) -> List<Row> {
  var rows = List<Row>(), row = Row(), used = 0
  for span in spans {
    for text in pieces(span.text, width) {
      needed = display_width(text)
      if used > 0 and used + needed > width {
        rows.push(replace(edit row, []))
        used = 0
      }

      if row.is_empty() and not rows.is_empty() and span == Span { text: " " } { continue }
      row.push(Span { text, tone: span.tone, link: span.link })
      used += needed
    }
  }

  if not row.is_empty() or rows.is_empty() { rows.push(row) }
  rows
}

pub fn text_of(row: [Span]) -> Text { row.map(span => span.text).join("") }
