// Tracks and labels on a grid. Wherever tracks meet, the right corner or junction is drawn.
import extra/tui { display_width }
import ./span { Row, Span }

// A column and a row.
pub type Point = (Int, Int)

// A straight piece of track, from its top or left end.
type Track { from: Point, to: Point }
type Label { at: Point, span: Span }

pub type Canvas { tracks: List<Track> = [], labels: List<Label> = [] }

const up: u8 = 1
const down: u8 = 2
const left: u8 = 4
const right: u8 = 8

// Indexed by the directions in which track leaves a cell.
const glyphs = [" ", "│", "│", "│", "─", "╯", "╮", "┤", "─", "╰", "╭", "├", "─", "┴", "┬", "┼"]

pub fn Canvas.new() -> Canvas { Canvas {} }

// Lays a track through points, each of which is in the same row or column as the one before.
pub fn Canvas.track(edit self, points: [Point]) {
  for at in 1..points.size {
    (from, to) = (points[at - 1], points[at])
    @tracks.push(if from < to { Track { from, to } } else { Track { from: to, to: from } })
  }
}

// A label covers any track beneath it. Labels mustn't overlap.
pub fn Canvas.label(edit self, at: Point, take span: Span) { @labels.push(Label { at, span }) }

pub fn Canvas.place(edit self, corner: Point, inner: Canvas) {
  for track in inner.tracks { @track([moved(track.from, corner), moved(track.to, corner)]) }
  for label in inner.labels { @label(moved(label.at, corner), label.span) }
}

fn moved(point: Point, by: Point) -> Point { (point.0 + by.0, point.1 + by.1) }

pub fn Canvas.rows(self, width: Size, height: Size) -> List<Row> {
  var cells = List.filled(height, List.filled(width, u8(0)))
  for track in @tracks {
    (x, y) = track.from
    for column in x..track.to.0 {
      cells[y][column] |= right
      cells[y][column + 1] |= left
    }

    for row in y..track.to.1 {
      cells[row][x] |= down
      cells[row + 1][x] |= up
    }
  }

  var labels = List.filled(height, List<Label>())
  for label in @labels.sorted_by(label => label.at.0) { labels[label.at.1].push(label) }
  List.filled_by(height, y => row_of(cells[y], labels[y]))
}

fn row_of(cells: [u8], labels: [Label]) -> Row {
  var row = Row(), column = 0
  for label in labels {
    row.push(Span { text: drawn(cells[column..label.at.0]) })
    row.push(label.span)
    column = label.at.0 + display_width(label.span.text)
  }

  row.push(Span { text: drawn(cells[column..]).trim_end() })
  row
}

fn drawn(cells: [u8]) -> Text { cells.map(cell => glyphs[cell]).join("") }
