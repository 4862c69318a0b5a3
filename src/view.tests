// A Session runs the view with no terminal.
import ./document { Document }
import ./fixtures { catalog_of }

const sample = """
  request = verb SP target CRLF
  verb    = "GET" / "DELETE" / loop
  target  = "/" *DIGIT / host  ; a comment
  loop    = "(" loop ")"
  broken  = "a" | "b"
  """

const down = "\x1b[B"
const right = "\x1b[C"
const left = "\x1b[D"

type Screen { text: Text, highlighted: Text, has_quit: Bool }

fn screen_after(
  keys: Str,
  draft: Str = sample,
  size: (Int, Int) = (72, 24),
  cited: [Document] = [],
) -> Screen {
  rules = catalog_of(draft, cited)
  var state = State(rules), session = ui.Session.new(size)
  session.send_keys(keys, uses_alt: false)
  frame =
    session.render((edit provider) => with ui.View = edit provider { show(rules, edit state) })
  Screen {
    text: frame.text().lines().map(line => line.trim_end()).join("\n"),
    highlighted: ui.highlighted_text(frame),
    has_quit: session.has_quit(),
  }
}

test "the first screen lists the rules with their examples" {
  expect screen_after("").text.starts_with("""
      Rules (10)  Undefined (1)  Unused (2)  Endless (1)  Problems (1)
     ──────────────────────────────────────────────────────────────────────
     Rule    Line Shortest example
     request    1 "GET /\\r\\n" (shortest known)
     verb       2 "GET"
     target     3 "/" (shortest known)
     loop       4 none, since it never finishes expanding
     broken     5 none, since it can't be read
     SP      core " "
    """)
}

test "arrows, Tab and digits choose a list" {
  expect screen_after(each(right, "\t", "2")).text.contains("host         target")
  expect screen_after(each(left, "\x1b[Z", "5")).text.contains("line 5: ABNF separates")
  expect screen_after("4").text.contains("loop       4 loop")
  expect screen_after("4", "a = SP").text.contains("Every rule can finish expanding.")
}

test "typing filters the lists, and Esc clears the filter" {
  expect screen_after("/ER").text.contains("Rules (1)  Undefined (0)")
  expect screen_after("/ER").highlighted.contains("verb")
  expect screen_after("\"del").highlighted.contains("verb")
  expect screen_after("/zz").text.contains("Nothing in this list passes the filter.")
  expect screen_after("/zz\x1b").text == screen_after("").text
}

test "the selection moves while a filter is typed" {
  expect screen_after("/r{down}{down}").highlighted.contains("target")
}

test "q quits, except in a filter" {
  expect screen_after("q").has_quit and not screen_after("/q").has_quit
}

fn title_after(keys: Str) -> Text { copy screen_after(keys).text.lines()[0].trim() }

test "Enter opens the selected rule, even from a filter" {
  expect screen_after("\r").text.contains("●─ verb ── SP ── target ── CRLF ─●")
  expect title_after("{down}\r") == "verb" and title_after("/target\r") == "target"
  expect screen_after("/zz\r\r").text.contains("Nothing in this list")
}

test "links lead to the rules that a rule uses, and to those that use it" {
  expect screen_after("\r{right}{right}").highlighted == "target"
  expect title_after("\r\t\t\r") == "target ‹ request"
  expect title_after("2\r\r\r") == "request ‹ target ‹ host"
}

test "Esc goes back a step, and l goes back to the list as it was" {
  expect screen_after("\r\t\r\x1b").text == screen_after("\r\t").text
  expect screen_after("\r\x7f").text == screen_after("").text
  expect screen_after("/r{down}\r\r\rl").highlighted.contains("verb")
  expect screen_after("/r\rl").text.contains("Name has: r  (Esc clears)")
}

test "a long page scrolls" {
  size = (72, 10)
  expect screen_after("{down}\r", size: size).text.contains("rows 1-7 of 20")
  expect screen_after("{down}\r{down}", size: size).text.contains("rows 2-8 of 20")
  expect screen_after("{down}\r ", size: size).text.contains("rows 7-13 of 20")
  expect screen_after("{down}\r\x1b[F", size: size).text.contains(`2  verb    = "GET"`)
}

test "a diagram that can't be wrapped scrolls sideways" {
  draft = "a = {"[".repeat(20)}deepest{"]".repeat(20)}\ndeepest = SP"
  size = (40, 40)
  expect screen_after("\r", draft, size).text.contains("<> sideways")
  expect not screen_after("\r", draft, size).text.contains("─ deepest ─")
  expect screen_after("\r>>>", draft, size).text.contains("─ deepest ─")
}

test "any keys can be pressed on a screen of any size" (choices: List<u8>, columns: u8, rows: u8) {
  rules = catalog_of(sample)
  var state = State(rules), session = ui.Session.new((columns % 100, rows % 30))
  for choice in choices {
    _ = session.render((edit provider) => with ui.View = edit provider { show(rules, edit state) })
    expect state.listing.shown().is_empty() or state.listing.selected_rule() is not none
    events = session.active_events()
    session.send_event(events[choice % events.size])
  }
}

test "a sample that comes first doesn't give its rule a line, a spelling or a link" {
  draft = "Charset=utf-8\ncharset=a,b\n\ncharset = \"charset=\" 1*ALPHA"
  list = screen_after("", draft).text
  expect list.contains("Undefined (0)") and list.contains("charset    4 \"charset=A\"\n")

  page = screen_after("\r", draft, (100, 24)).text
  expect page.contains("Uses              ALPHA\n")
  expect [1, 2].all(line => page.contains("line {line}: this was taken for a sample"))
}

test "a cited rule is listed with its label and its own line, and can be opened" {
  cited = [document.read("SP = <see RFC 5234>\nx = \"x\" SP", ["P"])]
  draft = "x =/ \"long\"\n\na = x"
  expect screen_after("", draft, cited: cited).text.contains("""
     Rule Line Shortest example
     a       3 "x "
     P:x     2 "x "
     SP   core " "
    """)
  expect screen_after("/p:X\r\r", draft, cited: cited).text.starts_with(" a ‹ P:x\n")
}

test "an empty example has its second in both lists and on its page" {
  draft = "Allow = #method\nmethod = \"GET\" / \"POST\""
  expect screen_after("", draft).text.contains("""
     Allow     1 "" (empty), or else "GET"
     method    2 "GET"

    """)
  expect screen_after("3", draft).text.contains(`Allow     1 "" (empty), or else "GET"`)
  expect screen_after("\r", draft).text.contains("""
     Shortest example  "" (empty), or else "GET"
     Its length        0 characters
     First characters  "G" "P" "g" "p"
    """)
}
