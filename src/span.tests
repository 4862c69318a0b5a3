fn wrapped(spans: [Span], width: Int) -> List<Text> { wrap(spans, width).map(row => text_of(row)) }

test "text wraps between words, and a long word is cut" {
  expect wrapped(words("one two three abcdefghij"), 7) == ["one two", "three ", "abcdefg", "hij"]
  expect wrapped([], 7) == [""]
}

test "wrapping loses nothing of an example" (parts: List<Text>, width: u8) {
  spans = parts.map(text => Span { text, tone: :literal })
  expect wrapped(spans, width).join("") == parts.join("")
}
