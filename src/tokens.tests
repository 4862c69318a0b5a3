import ./draft

test "the tokens of a definition leave out its own name, prose and comments" {
  expect of(draft.definitions("a = b-1, 3c \"d\" e;f\n g <h\n i> é %d13.10 \"j\n k")[0]) == [
    :name("b-1"),
    :name("c"),
    :string("d"),
    :name("e"),
    :name("g"),
    :value("%d13.10"),
    :string("j"),
    :name("k"),
  ]
}

test "a line is ABNF if each of its tokens is, in any order" {
  expect are_abnf(each("] a-1 / 2*3(", "1#b\u{a0}%S\"a, b\" <c.>", "%X39-3a %d1.2 %b01 ; a_b \""))
  expect not are_abnf(each("a_b", "- a", "a.", "a = b", "%x", "%x0D.", "%d1F", "%s a", "%q1", "é"))
}
