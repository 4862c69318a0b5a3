import ./fixtures { grammar_of }

fn Grammar.rule(self, name: Str) -> Rule { @rules[@find(name) else panic("no rule {name}")] }

fn Grammar.names(self, ids: [RuleId]) -> Text { ids.map(id => @rules[id].name).join(" ") }

fn Rule.notation(self) -> Text { @alternatives.map(each => each.notation()).join(" / ") }

test "links go both ways, once each, whatever the case of a name" {
  grammar = grammar_of("a = B c b\nb = [c]\nc = \"x\" / a")
  expect grammar.names(grammar.rule("a").uses) == "b c"
  expect grammar.names(grammar.rule("c").used_by) == "a b"
}

test "a name that's never defined with = is undefined" {
  grammar = grammar_of("a = b c\nc =/ \"x\"")
  expect grammar.rules.map(rule => rule.origin) == [:defined, :undefined, :undefined]
  expect grammar.rule("c").notation() == `"x"` and grammar.rule("c").is_incomplete()
}

test "a rule that only uses itself is unused" {
  grammar = grammar_of("a = b\nb = \"x\"\nc = \"x\" [c]")
  expect [0, 1, 2].map(id => grammar.is_unused(id)) == [true, false, true]
}

test "=/ adds alternatives, even before the rule is defined" {
  rule = grammar_of("a =/ b\na = c / d\na =/ e").rule("a")
  expect rule.notation() == "b / c / d / e" and rule.origin is :defined and rule.problems.is_empty()
}

test "core rules are added as they're needed" {
  grammar = grammar_of("a = crlf")
  expect grammar.rules.map(rule => rule.name) == ["a", "CRLF", "CR", "LF"]
  expect grammar.rule("LF").origin is :core and grammar.names(grammar.rule("LF").used_by) == "CRLF"
}

test "every core rule is complete" {
  names = document.core.entries.keys()
  grammar = grammar_of("a = {names.join(" ")}")
  expect names.size == 16 and grammar.rules[1..].all(rule => rule.origin is :core)
}

test "a draft can replace, extend or import a core rule" {
  expect grammar_of("char = \"x\"").rule("CHAR").notation() == `"x"`
  expect grammar_of("BIT =/ \"2\"").rule("BIT").notation() == `"0" / "1" / "2"`
  expect grammar_of("DIGIT = <see [RFC5234]>").rule("DIGIT").notation() == "%x30-39"
  expect grammar_of("other = <see [RFC5234]>").rule("other").notation() == "<see [RFC5234]>"
}

test "a rule may be repeated, but a different definition is a problem" {
  expect grammar_of("a = b / c\na = b\n  / c").rule("a").problems.is_empty()
  rule = grammar_of("a = b\n\na = c").rule("a")
  expect rule.notation() == "b / c" and rule.problems.map(problem => problem.line) == [3]
}

test "a second definition that leaves out an alternative is a problem too" {
  expect grammar_of("a = b / c\na = b").rule("a").problems.map(problem => problem.line) == [2]
  expect grammar_of("a = b\na =/ c\na = b / c").rule("a").problems.is_empty()
}

test "an unreadable rule is reported, and the others are still read" {
  grammar = grammar_of("a = b,\n  nonsense\nb = \"x\"")
  expect grammar.rules.size == 2 and grammar.rule("a").problems[0].line == 1
  expect grammar.rule("a").is_incomplete() and not grammar.rule("b").is_incomplete()
  expect grammar.names(grammar.rule("b").used_by) == "a"
}

test "an unreadable rule doesn't use a rule that's only named in a value or in prose" {
  grammar = grammar_of(
    "bad = %s\"x\" | %x0D.0A <not\n  b> my_rule\ns = \"1\"\na = \"2\"\nb = \"3\"\nmy_rule = SP"
  )
  expect grammar.names(grammar.rule("bad").uses) == "my_rule"
}

test "a rule with a mistake in or after its name is reported" {
  (name, space) = each(("my_rule", " "), ("rule", "\u{a0}"))
  grammar = grammar_of("a = \"x\"\n{name}{space}= b\nb = \"y\"")
  expect grammar.rules.map(rule => rule.name) == ["a", name, "b"]
  expect grammar.rule(name).problems.map(problem => problem.line) == [2]
  expect grammar.names(grammar.rule("b").used_by) == name
}

type Name = a | b | c | d

test "a rule uses just the names in it, and they say so" (written: List<(Name, Name)>) {
  grammar = grammar_of(written.map(((user, used)) => "{user.name} =/ *{used.name}").join("\n"))
  for user in Name.all {
    for used in Name.all {
      (some(from), some(to)) = (grammar.find(user.name), grammar.find(used.name)) else continue
      times = if written.has((user, used)) { 1 } else { 0 }
      expect grammar.rules[from].uses.count(id => id == to) == times
      expect grammar.rules[to].used_by.count(id => id == from) == times
    }
  }
}

fn Rule.problem_lines(self) -> List<Int> { @problems.map(problem => problem.line) }

test "a line of ABNF straight under a rule is reported, unless it begins with a slash" {
  line = each(`"y"`, "b", "1*( b / %x30-39 ) 2#[ %s\"y\" ] ; note.", "<see: it.>", "<see\n  it>")
  rule = grammar_of("a = \"x\"\n{line}").rule("a")
  expect rule.problem_lines() == [2] and rule.is_unreadable and rule.alternatives.is_empty()
  expect grammar_of("a = \"x\"\n; a note\n{line}").rule("a").problem_lines() == [3]

  joined = grammar_of("a = \"x\"\n/ \"y\"").rule("a")
  expect joined.notation() == `"x" / "y"` and joined.problems.is_empty()
}

test "other text straight under a rule just ends it, as does ABNF that's set apart" {
  rest = each(
    "The rule above is simple.",
    "The rule above\nis simple.",
    "Figure 1",
    "<CODE ENDS>",
    `b := "y"`,
    "; a note",
    "\"open",
    "<open",
    "100%",
    "\n\"y\"",
    "\n; a note\n\"y\"",
    "\x0c\"y\"",
    "\x0c; a note\n\"y\"",
    "b\n \n  = c",
  )
  rule = grammar_of("a = \"x\"\n{rest}").rule("a")
  expect rule.notation() == `"x"` and rule.problems.is_empty()
}

test "further lines that aren't indented belong to the rule too, until English begins" {
  grammar = grammar_of("a = \"x\"\n\"y\"\n  b\n[ c ]\nThe rule d\nis next.\nb = SP\nc = SP\nd = SP")
  expect grammar.rule("a").problem_lines() == [2] and grammar.names(grammar.rule("a").uses) == "b c"
}

test "a line that isn't indented is no part of a sentence beyond the end of its code" {
  expect grammar_of("a = b\nc d\n{each("```", "<CODE ENDS>")}\nThat is all.")
      .rule("a")
      .problem_lines()
    == [2]
}

test "a line that's just a full stop keeps a sentence apart from the line above it" {
  rule = grammar_of("a = \"x\"\nb c\n.\nThat is all.").rule("a")
  expect rule.is_unreadable and rule.problem_lines() == [2]
  expect rule.problems[0].message.contains("isn't indented")

  ended = grammar_of("a = \"x\"\nb c\nThat is all.").rule("a")
  expect ended.notation() == `"x"` and ended.problems.is_empty()
}

test "a line that isn't indented is blamed for what it leaves unfinished, but hides no mistake" {
  expect grammar_of(each("a = b /\nc", "a = ( b\nc )", "a = <see\nRFC 1.>"))
      .rule("a")
      .problem_lines()
    == [2]
  expect grammar_of("a = b | c\nd").rule("a").problem_lines() == [1, 2]
}

test "a definition without blanks is no sample, unless another has a blank beside its =" {
  grammar = grammar_of("a=b\nb=\"x\"\nc = \"yy\"\nc=/\"z\"\nd=b\nd =/ c\ne=b\ne=c")
  expect grammar.rules.map(rule => rule.notation()) == ["b", `"x"`, `"yy" / "z"`, "b / c", "b / c"]
  expect grammar.rules.map(rule => rule.problem_lines()) == [[], [], [], [], [8]]
}

test "a sample may have no value, or have lines under it" {
  rule = grammar_of("a = b\n{each("a=", "a=\n  c", "a=c\nd e", "a=;c")}").rule("a")
  expect rule.notation() == "b" and not rule.is_unreadable and rule.problem_lines() == [2]
}

test "a sample is no problem just if it repeats its rule unchanged" {
  expect grammar_of("A=b / c\na = b\na =/ c\na=b").rule("a").problems.is_empty()
  expect grammar_of("a=b\na = b / c\na = d\na=e").rule("a").problem_lines() == [1, 3, 4]
  expect grammar_of("a = b,\na =/ c\na=c").rule("a").problem_lines() == [1, 3]

  digit =
    grammar_of("DIGIT = <RFC 5234>\nDIGIT=<RFC 5234>\nDIGIT=%x30-39\ndigit=%x31").rule("DIGIT")
  expect digit.origin is :core and digit.problem_lines() == [4]
}

test "an undefined name is spelled as it's first used, even if a core rule's =/ uses it later" {
  expect grammar_of("a = Missing\nSP =/ MISSING").rule("missing").name == "Missing"
}
