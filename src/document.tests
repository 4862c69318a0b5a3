import ./fixtures { grammar_of, notation_of, problem_lines, read_rule }

test "=/ adds alternatives, even before the rule is defined" {
  rule = read_rule("a =/ b\na = c / d\na =/ e", "a")
  expect notation_of(rule) == "b / c / d / e"
    and rule.origin is :defined
    and rule.problems.is_empty()
}

test "a rule may be repeated, but a different definition is a problem" {
  expect read_rule("a = b / c\na = b\n  / c", "a").problems.is_empty()
  rule = read_rule("a = b\n\na = c", "a")
  expect notation_of(rule) == "b / c" and problem_lines(rule) == [3]
}

test "a second definition that leaves out an alternative is a problem too" {
  expect problem_lines(read_rule("a = b / c\na = b", "a")) == [2]
  expect read_rule("a = b\na =/ c\na = b / c", "a").problems.is_empty()
}

test "a definition without blanks is no sample, unless another has a blank beside its =" {
  grammar = grammar_of("a=b\nb=\"x\"\nc = \"yy\"\nc=/\"z\"\nd=b\nd =/ c\ne=b\ne=c")
  expect grammar.rules.map(rule => notation_of(rule))
    == ["b", `"x"`, `"yy" / "z"`, "b / c", "b / c"]
  expect grammar.rules.map(rule => problem_lines(rule)) == [[], [], [], [], [8]]
}

test "a sample may have no value, or have lines under it" {
  rule = read_rule("a = b\n{each("a=", "a=\n  c", "a=c\nd e", "a=;c")}", "a")
  expect notation_of(rule) == "b" and not rule.is_unreadable and problem_lines(rule) == [2]
}

test "a sample is no problem just if it repeats its rule unchanged" {
  expect read_rule("A=b / c\na = b\na =/ c\na=b", "a").problems.is_empty()
  expect problem_lines(read_rule("a=b\na = b / c\na = d\na=e", "a")) == [1, 3, 4]
  expect problem_lines(read_rule("a = b,\na =/ c\na=c", "a")) == [1, 3]

  digit = read_rule("DIGIT = <RFC 5234>\nDIGIT=<RFC 5234>\nDIGIT=%x30-39\ndigit=%x31", "DIGIT")
  expect digit.origin is :core and problem_lines(digit) == [4]
}
