import random
import ./drawn { pick }
import ./fixtures { catalog_of }
import ./onscreen { by_literal, listed, listed_ids }

const sample = """
  message = verb SP target / loop
  verb    = "GET" / %x50.55.54
  target  = "/" *DIGIT host
  loop    = "(" loop ")"
  spare   = %x30-39 <get it> ; "get"
  broken  = "a" | "b"
  extra   =/ "%"
  """

test "each list has its own rules" {
  found = catalog_of(sample)
  expect listed(found, :rules) == "message verb target loop spare broken extra SP DIGIT"
  expect listed(found, :undefined) == "extra host"
  expect listed(found, :unused) == "message spare broken extra"
  expect listed(found, :endless) == "loop" and listed(found, :problems) == "broken"
}

test "a name filter finds any part of a name, in every list" {
  (found, filter) = (catalog_of(sample), Filter { kind: :name, text: "sP" })
  expect listed(found, :rules, filter) == "spare SP" and listed(found, :unused, filter) == "spare"
}

test "a literal filter looks in strings and values, and not in names, prose or comments" {
  (text, names) =
    each(("get", "verb"), ("ut", "verb"), (" ", "SP"), ("%", "extra"), ("%x30", "spare DIGIT"))
  expect listed(catalog_of(sample), :rules, by_literal(text)) == names
}

test "a literal filter finds a value as the draft writes it, and looks in unreadable rules" {
  rules = catalog_of("end = %d13.10\ntab = %x9\nstate = \"open\" | \"shut\"")
  (text, name) = each(("%d13", "end"), ("%x0d", "end"), ("%x9", "tab"), ("SHU", "state"))
  expect listed(rules, :rules, by_literal(text)) == name
}

test "a literal, typed as it's written, finds just the rules that have it" (seed: u64) {
  // None of these is part of another in any base. The same words are in names, prose and comments.
  literals: List<Expression> = [
    :string("get", :any_case),
    :string("Put ; <", :exact_case),
    :values([13, 10]),
    :values([9]),
    :range(0x21, 0x10ffff),
  ]

  var rng = random.new(seed)
  wanted = pick(edit rng, literals)
  written = drawn.tokens(edit rng, wanted)[0]
  var draft = "", expected = List<RuleId>()
  for id in 0..6 {
    others = literals.filter(other => other != wanted) + [:name("get"), :prose("get %d9")]
    var tokens = drawn.tokens(edit rng, drawn.body(edit rng, others, 2))
    if rng.below(2) == 0 {
      tokens.insert(rng.below(tokens.size + 1), written)
      expected.push(id)
    }

    if rng.below(3) == 0 { tokens.insert(rng.below(tokens.size + 1), "|") }
    draft.add("r{id} = {tokens.join(" ")} ; {written}\n")
  }

  text: Text = if wanted is :string(string, _) { string } else { written }
  expect listed_ids(catalog_of(draft), :rules, by_literal(text)) == expected
}

test "a whole name is selected, and stays so when the filter is cleared" {
  rules = catalog_of(sample)
  var listing = Listing(rules)
  listing.set_filter(rules, Filter { text: "sp" })
  expect listing.selected_rule() == rules.grammar.find("SP")
  listing.set_filter(rules, Filter {})
  expect listing.selected_rule() == rules.grammar.find("SP")
  listing.set_filter(rules, Filter { text: "nothing" })
  expect listing.selected_rule() is none
}
