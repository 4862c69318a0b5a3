fn cited(prose: Str) -> Citation? {
  first_in(prose, Map.of_pairs([("uri", 0), ("rfc3986", 1), ("i-d.b-2", 2), ("rfc3986bis", 3)]))
}

test "a label is cited in brackets, and an RFC's by whole words too" {
  expect cited(each("[URI]", "see [uri].", "é[[Uri]]é"))?.document == 0
  expect cited(each("[RFC3986]", "rfc3986", "(RFC 3986)", "RFC\u{a0}3986.", "[RFC 3986]"))?.document
    == 1
  expect cited("[I-D.b-2]")?.document == 2
}

test "other words cite nothing" {
  expect cited(each("", "URI", "[URI", "URI]", "[URIs]", "[ URI ]", "[]", "[", "RFC", "3986"))
    is none
  expect cited(each("RFC 39860", "RFC 398", "xRFC3986", "RFC3986bis", "rfc3986-host")) is none
}

test "the first citation of a given label counts" {
  expect cited("[OTHER], RFC 1, RFC 3986 or [URI]")?.document == 1
  expect cited("[URI] or RFC 3986")?.document == 0
}

test "the first word is what comes before the citation, without its punctuation" {
  expect cited(each("URI, see [URI]", "URI,[URI]", `"URI" , in [URI]`))
    == Citation { document: 0, first_word: "URI", has_comma: true }
  expect cited(each("a-b as in [URI], 3", "a-b; see [URI]", "a-b[URI],", "a-b rule, [URI]"))
    == Citation { document: 0, first_word: "a-b", has_comma: false }
  expect cited(each("RFC3986, host", "RFC 3986, host", "[RFC3986], host", "(RFC 3986), host"))
    == Citation { document: 1, first_word: none, has_comma: false }
}

test "a citation is found after any other prose" (before: Text) {
  expect cited("{before}[URI]") is not none
}
