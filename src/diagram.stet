// Draws a rule as a track diagram, which is read from left to right. Alternatives branch off below
// the track, and a repeat loops back above it.
import extra/tui { display_width }
import ./canvas { Canvas }
import ./expression { Count, Expression }
import ./grammar { Grammar, RuleId }
import ./span { Row, Span }

// Part of a diagram. The track comes in at the left of row `entry`, and leaves at the right of row
// `exit`, which is lower if the piece wraps.
type Piece { canvas: Canvas = Canvas(), width: Int, height: Int, entry: Int = 0, exit: Int = 0 }

// The columns on each side of a branch, a loop or a wrapped sequence: a rail and a bit of track.
const margin = 2

// Labels aren't cut any narrower than this, so a deeply nested diagram can exceed its width.
const min_label_width = 16

pub fn draw(grammar: Grammar, id: RuleId, width: Int) -> List<Row> {
  rule = grammar.rules[id]
  room = width - 2 * margin
  inner_room = if rule.alternatives.size + Int(rule.is_incomplete()) > 1 {
    room - 2 * margin
  } else {
    room
  }

  var parts = rule.alternatives.map(alternative => piece_for(grammar, alternative, inner_room))
  if rule.is_incomplete() {
    text = if rule.is_unreadable { "<unreadable>" } else { "<undefined>" }
    parts.push(label(Span { text, tone: :gap }))
  }

  body = branches(parts)
  end = body.width + 2 * margin - 1
  var whole = Canvas()
  run_through(edit whole, body, 0, end)
  whole.label((0, body.entry), Span { text: "●" })
  whole.label((end, body.exit), Span { text: "●" })
  whole.rows(end + 1, body.height)
}

fn piece_for(grammar: Grammar, expression: Expression, room: Int) -> Piece {
  inner_room = room - 2 * margin
  match expression {
    :string(_, _) | :values(_) | :range(_, _) => {
      station(Span { text: expression.notation(), tone: :literal }, room)
    }
    :prose(_) => station(Span { text: expression.notation(), tone: :gap }, room)
    :name(name) => {
      station(Span { text: expression.notation(), tone: :rule, link: grammar.find(name) }, room)
    }
    :sequence(parts) => chain(parts.map(part => piece_for(grammar, part, inner_room)), room)
    :choice(parts) => branches(parts.map(part => piece_for(grammar, part, inner_room)))
    :repeat(count, item) => repeat(grammar, count, item, "", room)
    :list(count, item) => repeat(grammar, count, item, "\",\"", room)
  }
}

fn repeat(grammar: Grammar, count: Count, item: Expression, separator: Str, room: Int) -> Piece {
  if count.most == 0 {
    return station(Span { text: "never {item.notation()}", tone: :muted }, room)
  }

  if count.least == 0 {
    inner_room = room - 2 * margin

    // An optional choice needs only one pair of rails.
    taken: List<Piece> = if count.most == 1 and item is :choice(parts) {
      parts.map(part => piece_for(grammar, part, inner_room))
    } else {
      [repeat(grammar, Count { least: 1, most: count.most }, item, separator, inner_room)]
    }

    return branches([Piece { width: 0, height: 1 }] + taken)
  }

  if count.most == 1 { return piece_for(grammar, item, room) }
  caption = ["◂", separator, times(count)].filter(part => not part.is_empty()).join(" ")
  looped(piece_for(grammar, item, room - 2 * margin), caption)
}

fn times(count: Count) -> Text {
  match count.most {
    none if count.least == 1 => ""
    none => "{count.least}+ times"
    some(most) if most == count.least => "{most} times"
    some(most) => "{count.least}-{most} times"
  }
}

// A label that's too wide is cut into several, with an ellipsis on each side of a cut.
fn station(whole: Span, room: Int) -> Piece {
  if display_width(whole.text) + 2 <= max(room, min_label_width) { return label(whole) }

  texts = span.pieces(whole.text, max(room - 2 * margin, min_label_width) - 4)
  parts = List.filled_by(texts.size, at => {
    before = if at > 0 { "…" } else { "" }
    after = if at < texts.size - 1 { "…" } else { "" }
    label(Span { text: "{before}{texts[at]}{after}", tone: whole.tone, link: whole.link })
  })

  chain(parts, room)
}

fn label(take span: Span) -> Piece {
  width = display_width(span.text) + 2
  var piece = Piece { width, height: 1 }
  piece.canvas.label((0, 0), Span { text: " " })
  piece.canvas.label((1, 0), span)
  piece.canvas.label((width - 1, 0), Span { text: " " })
  piece
}

// Puts a piece after the margin, with track from column 0 to it, and from it to column `end`.
fn run_through(edit canvas: Canvas, piece: Piece, top: Int, end: Int) {
  canvas.place((margin, top), piece.canvas)
  canvas.track([(0, top + piece.entry), (margin, top + piece.entry)])
  canvas.track([(margin + piece.width - 1, top + piece.exit), (end, top + piece.exit)])
}

// Returns a piece with no rows yet, that's wide enough for any of the parts between its margins.
fn frame_for(parts: [Piece]) -> Piece {
  widest = parts.map(part => part.width).max() else panic("there's at least one part")
  Piece { width: widest + 2 * margin, height: 0, entry: parts[0].entry, exit: parts[0].exit }
}

fn branches(parts: [Piece]) -> Piece {
  if parts is [only] { return only }

  var all = frame_for(parts), last_entry = 0, last_exit = 0
  end = all.width - 1
  for part in parts {
    run_through(edit all.canvas, part, all.height, end)
    (last_entry, last_exit) = (all.height + part.entry, all.height + part.exit)
    all.height += part.height
  }

  all.canvas.track([(0, all.entry), (0, last_entry)])
  all.canvas.track([(end, all.exit), (end, last_exit)])
  all
}

fn looped(item: Piece, caption: Str) -> Piece {
  sign = label(Span { text: caption, tone: :muted })
  width = frame_for([item, sign]).width
  var all = Piece { width, height: item.height + 1, entry: item.entry + 1, exit: item.exit + 1 }
  run_through(edit all.canvas, item, 1, width - 1)
  all.canvas.track([(width - 1, all.exit), (width - 1, 0), (0, 0), (0, all.entry)])
  all.canvas.place(((width - sign.width) / 2, 0), sign.canvas)
  all
}

// Puts the parts one after another. If they don't fit, the track winds back to the left.
fn chain(parts: [Piece], room: Int) -> Piece {
  if parts.sum(part => part.width + margin) - margin <= room { return side_by_side(parts) }

  var lines = List<Piece>(), start = 0, used = 0
  for at, part in parts {
    if at > start and used + part.width > room - 2 * margin {
      lines.push(side_by_side(parts[start..at]))
      (start, used) = (at, 0)
    }

    used += part.width + margin
  }

  lines.push(side_by_side(parts[start..]))
  wound(lines)
}

fn wound(lines: [Piece]) -> Piece {
  var all = frame_for(lines)
  end = all.width - 1
  for at, line in lines {
    if at > 0 {
      back = all.height
      all.canvas.track([(end, all.exit), (end, back), (0, back), (0, back + 1 + line.entry)])
      all.height += 1
    }

    run_through(edit all.canvas, line, all.height, end)
    all.exit = all.height + line.exit
    all.height += line.height
  }

  all
}

fn side_by_side(parts: [Piece]) -> Piece {
  // The track has to come in low enough for every part to fit above it.
  var entry = 0, drop = 0
  for part in parts {
    entry = max(entry, part.entry - drop)
    drop += part.exit - part.entry
  }

  var all = Piece { width: 0, height: 0, entry, exit: entry }
  for at, part in parts {
    if at > 0 {
      all.canvas.track([(all.width - 1, all.exit), (all.width + margin, all.exit)])
      all.width += margin
    }

    top = all.exit - part.entry
    all.canvas.place((all.width, top), part.canvas)
    all.width += part.width
    all.height = max(all.height, top + part.height)
    all.exit = top + part.exit
  }

  all
}
