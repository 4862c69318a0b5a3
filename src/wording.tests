import random
import ./drawn
import ./expression { Expression }
import ./fixtures { catalog_of }

fn example_of(body: Str) -> Text { span.text_of(findings(catalog_of("a = {body}"), 0)) }

test "an example is quoted, and what can't be seen is escaped" {
  expect example_of(`"a b" HTAB CRLF DQUOTE "\"`) == `"a b\t\r\n\"\\"`
  expect example_of("%x00.1B.7F.E9.100.FFFFFFFF") == `"\x00\x1B\x7F\xE9\u{100}\u{FFFFFFFF}"`
  expect example_of(`["x"]`) == `"" (empty), or else "x"`
}

fn second_of(body: Str) -> Text? { try example_of(body).strip_prefix(`"" (empty), or else `) }

test "an empty example is followed by the shortest that isn't" {
  expect example_of(`[ "?query" ] [ "#f" ]`) == `"" (empty), or else "#f"`
  expect second_of(`3["xy"]`) == `"xy"` and second_of(`*3(2"xy")`) == `"xyxy"`
  expect example_of(`2#["xy"]`) == `","` and second_of(`#["xy"]`) == `","`
  expect second_of(`"" / "(" a ")" / a a`) == `"()"`
  expect second_of(`9223372036854775807["x"]`) == `"x"`
}

test "there's no second if only the empty text follows" {
  body = each(`""`, `*""`, `0"x"`, "0b", "[a]", `#0"x"`, "[b]\nb = \"x\" b c")
  expect example_of(body) == `"" (empty)`
}

test "a second's ties are broken like a first's" {
  expect second_of(`["!"] [SP] ["Z"] ["y"]`) == `"Z"` and second_of(`*"gEt"`) == `"gEt"`
  expect second_of(`*HTAB / *SP / "xy"`) == `" "` and second_of("*%x00-FF") == `"a"`
}

test "making a rule optional turns what it showed into its second" (seed: u64) {
  var rng = random.new(seed)
  leaves = ["a", "B", "!", "cd"].map(text => Expression.string(text, :any_case))
    + ["ALPHA", "DIGIT", "WSP", "CRLF"].map(name => Expression.name(name))
  body = drawn.tokens(edit rng, drawn.body(edit rng, leaves, 3)).join(" ")
  shown = example_of(body)
  expected = if shown.starts_with(`""`) { shown } else { `"" (empty), or else ` + shown }
  for optional in ["[ {body} ]", "*( {body} )", "\"\" / ( {body} )"] {
    expect example_of(optional) == expected
  }
}

test "a second that isn't a certain example says so" {
  expect second_of(each(`["xy" / b]`, `["xy" / b c d]`, `["xy" / "x" b]`))
    == `"xy" (shortest known)`
  expect second_of(`["x" / b]`) == `"x"` and second_of(`["xy" / "ab" b]`) == `"xy"`
  expect second_of("*b") == "in outline: <b>" and second_of(`["x" <y>]`) == `in outline: "x" <y>`
  expect second_of(`[1000000000000000000"x"]`) == "too long to show: 10^18 characters or more"
  expect second_of(`[1000000000000000000"x" / b]`) == "in outline: <b>"
}

test "what isn't a certain example says so" {
  expect example_of(`"xy" / b`) == `"xy" (shortest known)`
  expect example_of(`"x" b <c d> "y"`) == `none, but in outline: "x" <b> <c d> "y"`
  expect example_of("a") == "none, since it never finishes expanding"
  expect example_of(`1000000000000000000"x"`).starts_with("too long")
}

test "a long example says how much is left out" {
  expect example_of(`1000"x"`) == "\"{"x".repeat(1000)}\""
  expect example_of(`5000"x"`) == "\"{"x".repeat(1000)}\" and 4,000 more"
  expect example_of("3000000000000000000b")
    .ends_with("<b> and at least 999,999,999,999,999,000 more")
}

test "first characters are written as ranges" {
  found = catalog_of(`a = DIGIT / "-" / "." / HTAB`).first_characters(0)
  expect span.text_of(ranges(found.ranges)) == `"\t" "-" "." "0"-"9"`
}

// Reads a quoted example back.
fn unquoted(text: Str) -> List<Int> {
  var values = List<Int>(), rest = text[1..text.size - 1]
  while not rest.is_empty() {
    (digits, size) = match rest.bytes {
      ['\\', 'x', ..] => (rest[2..4], 4)
      ['\\', 'u', ..] => (rest[3..rest.find_or_end('}')], rest.find_or_end('}') + 1)
      ['\\', ..] => ("", 2)
      else => ("", 1)
    }

    values.push(match (size, rest[size - 1]) {
      (1, byte) | (2, byte) if size == 1 or not byte.is_letter() => byte
      (2, 't') => 9
      (2, 'n') => 10
      (2, 'r') => 13
      else => Int(digits.parse_digits(16) else panic("bad escape in {text}"))
    })

    rest = rest[size..]
  }

  values
}

test "the quoted text stands for just the example's characters" (bytes: List<u8>, last: u32) {
  symbols = bytes.map(byte => Int(byte)) + [Int(last)]
  expect unquoted(span.text_of(string(symbols))) == symbols
}

test "the written ranges stand for just their characters" (bounds: List<(u8, u8)>) {
  all = bounds.map(((a, b)) => Range { low: min(a, b), high: max(a, b) })
  var shown = List<Int>()
  for written in ranges(all).filter(each => each.tone is :literal) {
    // A range, such as "a"-"z", reads as its ends with "-" between them.
    symbols = unquoted(written.text)
    expect symbols is [_] | [_, '"', '-', '"', _]
    for symbol in symbols[0]..=symbols[symbols.size - 1] { shown.push(symbol) }
  }

  expect shown
    == all.flat_map(range => List.filled_by(range.high - range.low + 1, at => range.low + at))
}
