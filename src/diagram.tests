import ./fixtures { grammar_of }

fn picture(body: Str, width: Int = 60) -> Text {
  rows = draw(grammar_of("a = {body}"), 0, width)
  rows.map(row => span.text_of(row)).join("\n")
}

test "a sequence is one track" {
  expect picture(`b "x" %x30-39`) == `●─ b ── "x" ── %x30-39 ─●`
}

test "alternatives branch, and an option has a way straight past" {
  expect picture(`b (c / "dd" e) [f / g]`) == """
    ●─ b ──┬─ c ─────────┬──┬─────┬─●
           ╰─ "dd" ── e ─╯  ├─ f ─┤
                            ╰─ g ─╯
    """
}

test "a repeat loops back, with its count and any separator" {
  expect picture("1*b *c 2*4(d / e) 2#f 3g", 100) == """
      ╭─ ◂ ─╮               ╭─ ◂ 2-4 times ─╮  ╭─ ◂ "," 2+ times ─╮  ╭─ ◂ 3 times ─╮
    ●─┴─ b ─┴──┬─────────┬──┴─┬─ d ─┬───────┴──┴─ f ──────────────┴──┴─ g ─────────┴─●
               │ ╭─ ◂ ─╮ │    ╰─ e ─╯
               ╰─┴─ c ─┴─╯
    """
}

test "a long sequence winds back to the left" {
  expect picture("first second third fourth", 30) == """
    ●─── first ── second ─╮
      ╭───────────────────╯
      ╰─ third ── fourth ───●
    """
}

test "a long label is cut, and nothing of it is lost" {
  expect picture(`"abcdefghijklmnopqrstuvwxyz"`, 30) == """
    ●─── "abcdefghijklmnopq… ─╮
      ╭───────────────────────╯
      ╰─ …rstuvwxyz" ───────────●
    """
}

test "what isn't known, or is never there, is labeled" {
  expect picture("oops,") == "●─ <unreadable> ─●" and picture("0<g>") == "●─ never <g> ─●"
  expect draw(grammar_of("a = b"), 1, 60)[0].any(span => span.text == "<undefined>")
}

type Wrapper = then | or_else | option | repeat | list
type Wrappers = List<Wrapper> where it.size <= 5

test "a diagram fits the screen, and links every name" (wrappers: Wrappers) {
  var body = "one two three four five six seven eight nine ten eleven twelve", names = 12
  for wrapper in wrappers {
    body = match wrapper {
      :then => "before ({body})"
      :or_else => "({body}) / other"
      :option => "[{body}]"
      :repeat => "*({body})"
      :list => "2#7({body})"
    }

    if wrapper is :then | :or_else { names += 1 }
  }

  rows = draw(grammar_of("a = {body}"), 0, 80)
  expect rows.all(row => span.width_of(row) <= 80)
  expect rows.sum(row => row.count(span => span.link is not none)) == names
}
