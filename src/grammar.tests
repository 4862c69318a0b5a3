import ./fixtures { grammar_of, names_of, notation_of, problem_lines, read_rule, rule_named }

test "links go both ways, once each, whatever the case of a name" {
  grammar = grammar_of("a = B c b\nb = [c]\nc = \"x\" / a")
  expect names_of(grammar, rule_named(grammar, "a").uses) == "b c"
  expect names_of(grammar, rule_named(grammar, "c").used_by) == "a b"
}

test "a name that's never defined with = is undefined" {
  grammar = grammar_of("a = b c\nc =/ \"x\"")
  expect grammar.rules.map(rule => rule.origin) == [:defined, :undefined, :undefined]
  expect notation_of(rule_named(grammar, "c")) == `"x"` and rule_named(grammar, "c").is_incomplete()
}

test "a rule that only uses itself is unused" {
  grammar = grammar_of("a = b\nb = \"x\"\nc = \"x\" [c]")
  expect [0, 1, 2].map(id => grammar.is_unused(id)) == [true, false, true]
}

test "core rules are added as they're needed" {
  grammar = grammar_of("a = crlf")
  expect grammar.rules.map(rule => rule.name) == ["a", "CRLF", "CR", "LF"]
  expect rule_named(grammar, "LF").origin is :core
    and names_of(grammar, rule_named(grammar, "LF").used_by) == "CRLF"
}

test "every core rule is complete" {
  names = document.core.entries.keys()
  grammar = grammar_of("a = {names.join(" ")}")
  expect names.size == 16 and grammar.rules[1..].all(rule => rule.origin is :core)
}

test "a draft can replace, extend or import a core rule" {
  expect notation_of(read_rule("char = \"x\"", "CHAR")) == `"x"`
  expect notation_of(read_rule("BIT =/ \"2\"", "BIT")) == `"0" / "1" / "2"`
  expect notation_of(read_rule("DIGIT = <see [RFC5234]>", "DIGIT")) == "%x30-39"
  expect notation_of(read_rule("other = <see [RFC5234]>", "other")) == "<see [RFC5234]>"
}

test "an unreadable rule is reported, and the others are still read" {
  grammar = grammar_of("a = b,\n  nonsense\nb = \"x\"")
  expect grammar.rules.size == 2 and rule_named(grammar, "a").problems[0].line == 1
  expect rule_named(grammar, "a").is_incomplete() and not rule_named(grammar, "b").is_incomplete()
  expect names_of(grammar, rule_named(grammar, "b").used_by) == "a"
}

test "an unreadable rule doesn't use a rule that's only named in a value or in prose" {
  grammar = grammar_of(
    "bad = %s\"x\" | %x0D.0A <not\n  b> my_rule\ns = \"1\"\na = \"2\"\nb = \"3\"\nmy_rule = SP"
  )
  expect names_of(grammar, rule_named(grammar, "bad").uses) == "my_rule"
}

test "a rule with a mistake in or after its name is reported" {
  (name, space) = each(("my_rule", " "), ("rule", "\u{a0}"))
  grammar = grammar_of("a = \"x\"\n{name}{space}= b\nb = \"y\"")
  expect grammar.rules.map(rule => rule.name) == ["a", name, "b"]
  expect problem_lines(rule_named(grammar, name)) == [2]
  expect names_of(grammar, rule_named(grammar, "b").used_by) == name
}

type Name = a | b | c | d

test "a rule uses just the names in it, and they say so" (written: List<(Name, Name)>) {
  grammar = grammar_of(written.map(((user, used)) => "{user.name} =/ *{used.name}").join("\n"))
  for user in Name.all {
    for used in Name.all {
      (some(from), some(to)) = (grammar.find(user.name), grammar.find(used.name)) else continue
      times = if written.has((user, used)) { 1 } else { 0 }
      expect grammar.rules[from].uses.count(id => id == to) == times
      expect grammar.rules[to].used_by.count(id => id == from) == times
    }
  }
}

test "an undefined name is spelled as it's first used, even if a core rule's =/ uses it later" {
  expect read_rule("a = Missing\nSP =/ MISSING", "missing").name == "Missing"
}
