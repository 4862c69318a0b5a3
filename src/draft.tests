import ./fixtures {
  found_in, grammar_of, names_of, notation_of, problem_lines, read_rule, rule_named,
}

test "rules are found among prose" {
  draft = """
    3.  Syntax

       A greeting is written like this, where x == y:

          greeting = "HELLO" SP name  ; the first message
                     CRLF
          name     = 1*ALPHA

       The name is only a hint.
    """
  expect found_in(draft) == "greeting [5, 6], name [7]"
}

test "after a blank line, only what plainly belongs to the rule is taken" {
  expect found_in("rule = b\n\n   Note that this is prose") == "rule [1]"
  expect found_in("rule = b /\n\n   c") == "rule [1, 3]"
  expect found_in("rule = b\n\n   / c") == "rule [1, 3]"
  expect found_in("rule = ( b\n\n   c )") == "rule [1, 3]"
  expect found_in("rule = b\n\n       c") == "rule [1, 3]"
}

test "an alternative belongs to its rule wherever it's indented" {
  expect found_in("     a = b\n   / c") == "a [1, 2]"
  expect found_in("   a = b\n\n   / c") == "a [1, 3]"
  expect found_in("   a = b\n\n   /index.html is a path") == "a [1]"
}

test "no-break spaces can indent a line" {
  expect found_in("\u{a0}a = b\n\u{a0}\u{a0}c\n d = e") == "a [1, 2], d [3]"
}

test "a figure's caption isn't part of the rule above it" {
  caption = each("Figure 1: Greeting Syntax", "Figure 12", "Table 2 - Names")
  expect found_in("   a = b\n\n                    {caption}\n") == "a [1]"
}

test "prose that starts a page isn't part of the rule before it" {
  draft = "a = b\n\nWu     [Page 4]\n\x0c\nRFC 9999  Tea\n\n   A client sends it, and\n   waits."
  expect found_in(draft) == "a [1]"
}

test "a mistake after a blank line or a page break isn't taken for prose" {
  rest = each("c, d", "c : d", "%x0D. 0A", "c ; It ends\n    here.")
  expect definitions("a = b\n{each("", "\x0c")}\n    {rest}")[0].lines[1].number == 3
}

test "prose in a rule can run over a page break" {
  expect found_in("a = <see RFC 1,\n\x0c\n  Section 2. It is short> c") == "a [1, 3]"
}

test "a rule's right side is found wherever its equals sign is" {
  expect found_in("rule\n  = b\n\n    c") == "rule [1, 2, 4]"
  expect found_in("rule=b\n\n     c") == "rule [1, 3]"
  expect found_in("a\t= b\n\n      Some prose") == "a [1]"
}

test "prose in a rule can be wrapped without its brackets counting" {
  expect found_in("rule = <one\n  ( two>\n\n   Some prose") == "rule [1, 2]"
  expect found_in("rule = <one\n  ; two> /\n\n   b") == "rule [1, 2, 4]"
}

test "brackets and semicolons in strings, prose and comments don't count" {
  expect found_in("rule = \"(\" <(> ; ( /\n\n   Some prose") == "rule [1]"
  expect found_in("rule = \";\" /\n\n   b") == "rule [1, 3]"
}

test "a comment doesn't end a rule" {
  expect found_in("a = b\n  ; about b\n; c = d\n  / e\n\n  ; about f\nf = g")
    == "a [1, 2, 4], f [7]"
}

test "the equals sign can be on the next line" {
  expect found_in("a = b\n  long-name\n    =/ c\n") == "a [1], long-name [2, 3]"
  expect definitions("a = b\nlong-name\n  =/ c").map(found => found.is_extension) == [false, true]
  expect found_in("Heading\n=======") == ""
}

test "comments can come between a name and its equals sign" {
  expect found_in("name ; one\n     ; two\n   = b") == "name [1, 2, 3]"
}

test "tabs, CR LF and a byte order mark are allowed" {
  expect found_in("\u{feff}    a\t= b\r\n\tc\r\n    d = e\r\n") == "a [1, 2], d [3]"
}

test "any text can be searched" (draft: Text) {
  for found in definitions(draft) { expect found.lines[0].text.trim().starts_with(found.name) }
}

test "a line of ABNF straight under a rule is reported, unless it begins with a slash" {
  line = each(`"y"`, "b", "1*( b / %x30-39 ) 2#[ %s\"y\" ] ; note.", "<see: it.>", "<see\n  it>")
  rule = read_rule("a = \"x\"\n{line}", "a")
  expect problem_lines(rule) == [2] and rule.is_unreadable and rule.alternatives.is_empty()
  expect problem_lines(read_rule("a = \"x\"\n; a note\n{line}", "a")) == [3]

  joined = read_rule("a = \"x\"\n/ \"y\"", "a")
  expect notation_of(joined) == `"x" / "y"` and joined.problems.is_empty()
}

test "other text straight under a rule just ends it, as does ABNF that's set apart" {
  rest = each(
    "The rule above is simple.",
    "The rule above\nis simple.",
    "Figure 1",
    "<CODE ENDS>",
    `b := "y"`,
    "; a note",
    "\"open",
    "<open",
    "100%",
    "\n\"y\"",
    "\n; a note\n\"y\"",
    "\x0c\"y\"",
    "\x0c; a note\n\"y\"",
    "b\n \n  = c",
  )
  rule = read_rule("a = \"x\"\n{rest}", "a")
  expect notation_of(rule) == `"x"` and rule.problems.is_empty()
}

test "further lines that aren't indented belong to the rule too, until English begins" {
  grammar = grammar_of("a = \"x\"\n\"y\"\n  b\n[ c ]\nThe rule d\nis next.\nb = SP\nc = SP\nd = SP")
  expect problem_lines(rule_named(grammar, "a")) == [2]
    and names_of(grammar, rule_named(grammar, "a").uses) == "b c"
}

test "a line that isn't indented is no part of a sentence beyond the end of its code" {
  expect problem_lines(read_rule("a = b\nc d\n{each("```", "<CODE ENDS>")}\nThat is all.", "a"))
    == [2]
}

test "a line that's just a full stop keeps a sentence apart from the line above it" {
  rule = read_rule("a = \"x\"\nb c\n.\nThat is all.", "a")
  expect rule.is_unreadable and problem_lines(rule) == [2]
  expect rule.problems[0].message.contains("isn't indented")

  ended = read_rule("a = \"x\"\nb c\nThat is all.", "a")
  expect notation_of(ended) == `"x"` and ended.problems.is_empty()
}

test "a line that isn't indented is blamed for what it leaves unfinished, but hides no mistake" {
  expect problem_lines(read_rule(each("a = b /\nc", "a = ( b\nc )", "a = <see\nRFC 1.>"), "a"))
    == [2]
  expect problem_lines(read_rule("a = b | c\nd", "a")) == [1, 2]
}
