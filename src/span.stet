// Text that's marked with what it is, and not yet with colors, and how it's fitted to a width.
import extra/tui { display_width }
import ./grammar { RuleId }

pub type Tone = plain | heading | muted | literal | escape | rule | gap | warning

pub data Span { text: Text, tone: Tone = :plain, link: RuleId? = none }

pub type Row = List<Span>

pub fn width_of(row: [Span]) -> Int { row.sum(span => display_width(span.text)) }

// Cuts text into pieces that fit the width. Each has at least one character, even if that doesn't.
pub fn pieces(text: Str, width: Int) -> List<Text> {
  var done = List<Text>(), piece = "", used = 0
  for char in text.chars {
    needed = display_width("{char}")
    if used > 0 and used + needed > width {
      done.push(replace(edit piece, ""))
      used = 0
    }

    piece.push_char(char)
    used += needed
  }

  done.push(piece)
  done
}
