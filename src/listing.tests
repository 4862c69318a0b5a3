const sample = """
  message = verb SP target / loop
  verb    = "GET" / %x50.55.54
  target  = "/" *DIGIT host
  loop    = "(" loop ")"
  spare   = %x30-39 <get it> ; "get"
  broken  = "a" | "b"
  extra   =/ "%"
  """

fn names(tab: Tab, kind: FilterKind = :name, text: Str = "") -> Text {
  rules = catalog.read(sample)
  var listing = Listing(rules)
  listing.set_filter(rules, Filter { kind, text })
  listing.rules_in(tab).map(id => rules.grammar.rules[id].name).join(" ")
}

test "each list has its own rules" {
  expect names(:rules) == "message verb target loop spare broken extra SP DIGIT"
  expect names(:undefined) == "extra host" and names(:unused) == "message spare broken extra"
  expect names(:endless) == "loop" and names(:problems) == "broken"
}

test "a name filter finds any part of a name, in every list" {
  expect names(:rules, :name, "sP") == "spare SP" and names(:unused, :name, "sP") == "spare"
}

test "a literal filter looks in strings and values, and not in names, prose or comments" {
  expect names(:rules, :literal, "get") == "verb" and names(:rules, :literal, "ut") == "verb"
  expect names(:rules, :literal, " ") == "SP" and names(:rules, :literal, "%") == "extra"
  expect names(:rules, :literal, "%x30") == "spare DIGIT"
}

test "a literal filter finds a value as the draft writes it, and looks in unreadable rules" {
  rules = catalog.read("end = %d13.10\ntab = %x9\nstate = \"open\" | \"shut\"")
  (text, name) = each(("%d13", "end"), ("%x0d", "end"), ("%x9", "tab"), ("SHU", "state"))
  var listing = Listing(rules)
  listing.set_filter(rules, Filter { kind: :literal, text })
  expect listing.shown().map(id => rules.grammar.rules[id].name) == [name]
}

test "a whole name is selected, and stays so when the filter is cleared" {
  rules = catalog.read(sample)
  var listing = Listing(rules)
  listing.set_filter(rules, Filter { text: "sp" })
  expect listing.selected_rule() == rules.grammar.find("SP")
  listing.set_filter(rules, Filter {})
  expect listing.selected_rule() == rules.grammar.find("SP")
  listing.set_filter(rules, Filter { text: "nothing" })
  expect listing.selected_rule() is none
}
