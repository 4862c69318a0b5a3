// Puts samples between drawn rules, and expects to be shown just what's shown without them.
import random { Rng }
import ./catalog { Catalog }
import ./drawn { pick }
import ./expression { Expression }
import ./fixtures { catalog_of }
import ./listing { Tab }
import ./onscreen { by_literal, listed_ids, page_lines }

const names: List<Text> = ["realm", "charset", "q", "DIGIT"]

// No drawn definition repeats one of these.
const sample_values: List<Text> = [
  `"z"`,
  "%x7A",
  "utf-8",
  "realm,q",
  "(charset",
  "\"z",
  "0.5; q=1",
  "",
  "z\n   \"z\"",
  "z\nq realm",
]

// Returns some definitions, and the names that have one with a blank beside its `=`.
fn random_definitions(edit rng: Rng) -> (List<Text>, List<Text>) {
  leaves = (names + ["missing"]).map(name => Expression.name(name))
    + [:string("ab", :any_case), :string("cd", :any_case), :range(0x30, 0x39)]
  var definitions = List<Text>(), spaced = List<Text>()
  for name in names {
    is_spaced = rng.below(4) > 0
    equals = if is_spaced {
      pick(edit rng, [" = ", " =", "= ", "\t=", "=\t", "\n  ="])
    } else {
      "="
    }

    if is_spaced { spaced.push(name) }
    for operator in [equals]
        + List.filled_by(rng.below(3), _ => pick(edit rng, [equals, "=/", " =/ "])) {
      body = drawn.tokens(edit rng, drawn.body(edit rng, leaves, 1)).join(" ")
      definitions.push(name + operator + body + if rng.below(6) == 0 { "," } else { "" })
    }
  }

  rng.shuffle(edit definitions)
  (definitions, spaced)
}

// Returns the rule's page, without its problems and the draft's own words.
fn facts(found: Catalog, id: Size) -> List<Text> {
  rows = page_lines(found, id, 200)
  rows[..(rows.find("In the draft") else rows.size)].filter(row => not row.starts_with("Problem"))
}

test "a sample between rules is reported, and changes nothing else about any rule" (seed: u64) {
  set_time_limit(120s)
  var rng = random.new(seed)
  (definitions, spaced) = random_definitions(edit rng)

  // The draft without samples has blank lines for them, so that the numbers of its lines match.
  var with_samples = "", without = "", samples = List<(Text, Int)>()
  for definition in definitions + [""] {
    if not spaced.is_empty() and rng.below(2) == 0 {
      name = pick(edit rng, spaced)
      sample = "{pick(edit rng, [name, name.upper_ascii()])}={pick(edit rng, sample_values)}\n"
      samples.push((name, with_samples.count("\n") + 1))
      with_samples.add(sample)
      without.add("\n".repeat(sample.count("\n")))
    }

    with_samples.add("{definition}\n")
    without.add("{definition}\n")
  }

  (found, expected) = (catalog_of(with_samples), catalog_of(without))
  expect found.grammar.rules.map(rule => rule.name) == expected.grammar.rules.map(rule => rule.name)
  for id, rule in expected.grammar.rules {
    expect facts(found, id) == facts(expected, id)
    expect found.grammar.rules[id].definitions() == rule.definitions()

    problems = found.grammar.rules[id].problems
    expect problems.filter(problem => not problem.message.contains("sample")) == rule.problems
    expect problems.filter(problem => problem.message.contains("sample")).map(each => each.line)
      == samples.filter(sample => sample.0 == rule.name).map(sample => sample.1)
  }

  for tab in Tab.all.filter(tab => tab is not :problems) {
    for filter in ["", "z", "%x7A"].map(text => by_literal(text)) {
      expect listed_ids(found, tab, filter) == listed_ids(expected, tab, filter)
    }
  }
}
