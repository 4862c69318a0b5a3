// Follows a diagram's tracks character by character, as a reader would, and expects them to say
// what the rule says.
import random
import ./diagram
import ./drawn { pick }
import ./expression { Count, Expression }
import ./fixtures { grammar_of }
import ./span

// What a track passes, in order.
type Route = List<Stop>

type Stop =
  | label(Text)
  | fork(List<Route>)
  | circuit(Count, Bool, Route)  // The Bool says whether there's a comma on the way back.

type Point = (Int, Int)

// Whatever has been followed is rubbed out of `unread`.
type Picture { rows: List<List<Char>>, unread: List<List<Char>> }

const up = -1
const down = 1

// A fork that's all of another's branch only adds to that one's branches.
fn fork(branches: [Route]) -> Route {
  all = branches.flat_map(branch => if branch is [:fork(inner)] { inner } else { [branch] })
  if all is [only] { only } else { [:fork(all)] }
}

fn Picture.at(self, x: Int, y: Int) -> Char { @rows[y].get(x) else '?' }

fn Picture.read(edit self, x: Int, y: Int) -> Char {
  @unread[y][x] = ' '
  @at(x, y)
}

// Follows a rail from row y to `corner`, and returns the rows in which a track leaves it.
fn Picture.rail(edit self, x: Int, y: Int, step: Int, junction: Char?, corner: Char) -> List<Int> {
  var rows = List<Int>(), row = y + step
  while @read(x, row) != corner {
    if junction == @at(x, row) { rows.push(row) } else { expect @at(x, row) == '│' }
    row += step
  }

  rows + [row]
}

fn Picture.rail_end(self, x: Int, y: Int, step: Int) -> Char {
  var row = y + step
  while @at(x, row) is '│' | '├' | '┤' { row += step }
  @at(x, row)
}

// Reads the label that starts here, without the space on each side of it.
fn Picture.label(edit self, edit x: Int, y: Int) -> Text {
  var text = ""
  while @at(x, y) is ' '..='~' | '…' | '◂' {
    text.push_char(@read(x, y))
    x += 1
  }

  expect text.starts_with(" ") and text.ends_with(" ")
  text[1..text.size - 1]
}

// Goes right until the track joins another or ends, and returns where that is.
fn Picture.route(edit self, start: Point) -> (Route, Point) {
  var route = Route(), x = start.0, y = start.1
  loop {
    match @read(x, y) {
      '─' => {}
      ' ' => {
        add_label(edit route, @label(edit x, y))
        continue
      }
      '┬' if @rail_end(x, y, down) == '╰' => (x, y) = @add_fork(edit route, x, y)
      '┴' if @rail_end(x, y, up) == '╭' => (x, y) = @add_circuit(edit route, x, y)
      '╮' => (x, y) = @wind_back(x, y)
      else => return (route, (x, y))
    }

    x += 1
  }
}

// A label that was cut is put together again.
fn add_label(edit route: Route, text: Str) {
  if route.last() is some(:label(before)) and before.ends_with("…") and text.starts_with("…") {
    route[route.size - 1] = :label(before.trim_suffix("…") + text.trim_prefix("…"))
  } else {
    route.push(:label(text))
  }
}

fn Picture.add_fork(edit self, edit route: Route, x: Int, y: Int) -> Point {
  branches = ([y] + @rail(x, y, down, '├', '╰')).map(row => @route((x + 1, row)))
  (end, top) = branches[0].1
  expect @at(end, top) == '┬'
  expect branches[1..].map(branch => branch.1)
    == @rail(end, top, down, '┤', '╯').map(row => (end, row))
  route.append(fork(branches.map(branch => branch.0)))
  (end, top)
}

fn Picture.add_circuit(edit self, edit route: Route, x: Int, y: Int) -> Point {
  top = @rail(x, y, up, none, '╭')[0]
  (inside, (end, bottom)) = @route((x + 1, y))
  expect @at(end, bottom) == '┴' and @rail(end, bottom, up, none, '╮') == [top]

  var column = x + 1
  while @read(column, top) == '─' { column += 1 }
  caption = @label(edit column, top)
  for rest in column..end { expect @read(rest, top) == '─' }
  expect caption.starts_with("◂")
  route.push(:circuit(count_in(caption), caption.contains(`","`), inside))
  (end, bottom)
}

fn count_in(caption: Str) -> Count {
  words = caption.words().list()
  if words.last() != "times" { return Count { least: 1, most: none } }

  (least, most) = words[words.size - 2].trim_suffix("+").cut('-')
  Count {
    least: least.to_int() else panic("no count in {caption}"),
    most: if caption.has('+') { none } else { (most else least).to_int() },
  }
}

fn Picture.wind_back(edit self, x: Int, y: Int) -> Point {
  back = @rail(x, y, down, none, '╯')[0]
  var left = x - 1
  while @read(left, back) == '─' { left -= 1 }
  expect @at(left, back) == '╭'
  (left, @rail(left, back, down, none, '╰')[0])
}

fn route_in(lines: [Text]) -> Route {
  rows = lines.map(line => line.char_list())
  var picture = Picture { rows, unread: rows }
  y = lines.find_where(line => line.starts_with("●")) else panic("it has no start")
  _ = picture.read(0, y)
  (route, end) = picture.route((1, y))
  expect picture.at(end.0, end.1) == '●'
  expect picture.unread.all(row => row.all(char => char == ' '))
  route
}

fn route_for(form: Expression) -> Route {
  match form {
    :sequence(parts) => parts.flat_map(part => route_for(part))
    :choice(parts) => fork(parts.map(part => route_for(part)))
    :repeat(count, item) | :list(count, item) => {
      if count.most == 0 { return [:label("never {item.notation()}")] }

      once = route_for(item)
      times = Count { least: max(count.least, 1), most: count.most }
      taken: Route = if count.most == 1 {
        once
      } else {
        [:circuit(times, form is :list(_, _), once)]
      }

      if count.least == 0 { fork([[], taken]) } else { taken }
    }
    else => [:label(form.notation())]
  }
}

const leaves: List<Expression> = [
  :name("a"),
  :name("b"),
  :name("a-name-that-is-long-enough-to-be-cut-in-pieces"),
  :string("", :any_case),
  :string("a string   with spaces, and some more", :exact_case),
  :values([13, 10]),
  :range(0x30, 0x39),
  :prose("some prose"),
]

test "a diagram's tracks say what its rule says, at any width" (seed: u64) {
  set_time_limit(120s)
  var rng = random.new(seed)
  body = drawn.body(edit rng, leaves, 1 + rng.below(4))
  (head, gap) =
    pick(edit rng, [("a =", ""), ("a =/", "<undefined>"), ("a = ,\na =/", "<unreadable>")])
  rules = grammar_of("{head} {drawn.tokens(edit rng, body).join(" ")}")
  expected = if gap.is_empty() { route_for(body) } else { fork([route_for(body), [:label(gap)]]) }
  for width in [20, 40 + rng.below(60), 1000] {
    expect route_in(diagram.draw(rules, 0, width).map(row => span.text_of(row))) == expected
  }
}
