test "the tokens of a definition leave out its own name, prose and comments" {
  expect of(draft.definitions("a = b-1, 3c \"d\" e;f\n g <h\n i> é %d13.10 \"j\n k")[0]) == [
    :name("b-1"),
    :name("c"),
    :string("d"),
    :name("e"),
    :name("g"),
    :value("%d13.10"),
    :string("j"),
    :name("k"),
  ]
}
