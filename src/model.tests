// Compares the whole way from a draft's text to its findings with a slow model, which lists the
// texts that follow each rule. It cuts each text to its first few characters, so that the lists are
// finite.
import random { Rng }
import ./catalog { Catalog, Finding }
import ./drawn
import ./expression { Expression }
import ./fixtures { catalog_of }
import ./listing { Listing }
import ./network { Range }
import ./translation { Alternative }

const kept = 4
const rule_count = 4

const literals: List<Expression> = [
  :string("", :any_case),
  :string("a", :any_case),
  :string("1A", :any_case),
  :string("a", :exact_case),
  :values(['A', '1']),
  :range('1', '2'),
]

// A rule that's incomplete is undefined or unreadable, so it has a gap beside its alternatives.
type Rule { alternatives: List<Expression> = [], is_incomplete: Bool = false }

type Texts = Set<Text>

// What a gap stands for. In a placeholder, the rules' gaps are P to S, and prose is Y or Z.
type Gaps = impossible | placeholder | empty | optional

// The texts of each rule.
type Model { gaps: Gaps, rules: List<Texts> }

table label_for(placeholder: u8) -> Str {
  'P'  => "<r0>"
  'Q'  => "<r1>"
  'R'  => "<r2>"
  'S'  => "<r3>"
  'Y'  => "<Y>"
  'Z'  => "<Z>"
  else => ""
}

fn texts(items: [Str]) -> Texts { Set.of(items.map(item => "{item}")) }

fn product(starts: Texts, ends: Texts) -> Texts {
  var all = Texts()
  for start in starts {
    for end in ends {
      all.add((start + end).first_bytes(kept))
      if start.size == kept { break }
    }
  }

  all
}

// Returns the texts of `first` followed by any number of `next`, with a total count in the range.
// Counts beyond `kept` can only add texts that are cut to ones already there.
fn runs(first: Texts, next: Texts, least: Int, most: Int?) -> Texts {
  var all = if least == 0 { texts([""]) } else { Texts() }, run = copy first
  for count in 1..=(most else kept + 1) {
    if count >= least { all.add_all(run) }
    run = product(run, next)
  }

  all
}

fn Model.gap(self, placeholder: Str) -> Texts {
  match @gaps {
    :impossible => Texts()
    :placeholder => texts([placeholder])
    :empty => texts([""])
    :optional => texts(["", "?"])  // It doesn't matter which gap a character is from.
  }
}

fn Model.texts_of(self, form: Expression) -> Texts {
  match form {
    :string(text, :any_case) => texts([text.lower_ascii(), text.upper_ascii()])
    :string(text, :exact_case) => texts([text])
    :values(values) => texts([values.map(value => "{Char(u8(value))}").join("")])
    :range(low, high) => Set.of(List.filled_by(high - low + 1, at => "{Char(u8(low + at))}"))
    :name(name) => @rules[name[1] - '0']
    :prose(text) => @gap(text)
    :sequence(parts) => {
      var all = texts([""])
      for part in parts { all = product(all, @texts_of(part)) }
      all
    }
    :choice(parts) => Set.of(parts.flat_map(part => @texts_of(part).keys()))
    :repeat(count, item) => {
      items = @texts_of(item)
      runs(items, items, count.least, count.most)
    }
    :list(count, item) => {
      items = @texts_of(item)
      blanks = runs(texts([" ", "\t"]), texts([" ", "\t"]), 0, none)
      another = product(product(product(blanks, texts([","])), blanks), items)
      runs(items, another, count.least, count.most)
    }
  }
}

fn Model.new(rules: [Rule], gaps: Gaps) -> Model {
  var known = Model { gaps, rules: rules.map(_ => Texts()) }
  loop {
    var next = rules.map(rule => known.texts_of(:choice(rule.alternatives)))
    for id, rule in rules {
      if rule.is_incomplete { next[id].add_all(known.gap("PQRS"[id..id + 1])) }
    }

    if next == known.rules { return known }
    known.rules = next
  }
}

// The texts of a rule or an alternative, for each thing that a gap may stand for.
type Expected {
  real: Texts,
  with_placeholders: Texts,
  with_empty_gaps: Texts,
  with_optional_gaps: Texts,
}

fn expected_for(models: [Model], form: Expression) -> Expected {
  each = models.map(model => model.texts_of(form))
  [real, with_placeholders, with_empty_gaps, with_optional_gaps] = each else {
    panic("there are four models")
  }

  Expected { real, with_placeholders, with_empty_gaps, with_optional_gaps }
}

fn least_size(all: Texts) -> Int? { all.map(text => text.size).min() }

fn is_among_shortest(found: Catalog, symbols: [Int], all: Texts) -> Bool {
  var start = ""
  for symbol in symbols.first_items(kept) {
    label = found.translation.gap_for(symbol)?.label.lower_ascii()
    placeholder = "PQRSYZ".bytes.first_where(byte => label == label_for(byte).lower_ascii())
    start.push_char(Char(placeholder else u8(symbol)))
  }

  all.has(start) and least_size(all) == start.size
}

// `least` is the size of the shortest text that the gaps might allow.
fn check_finding(found: Catalog, finding: Finding, real: Texts, outlines: Texts, least: Int?) {
  match finding {
    :shortest(example) => {
      expect is_among_shortest(found, example.start(), real)
      expect least == min(example.size, kept)
    }
    :shortest_known(example) => {
      expect is_among_shortest(found, example.start(), real)
      expect least is some(size) and size < example.size
    }
    :outline(example) => {
      expect real.is_empty()
      expect is_among_shortest(found, example.start(), outlines)
    }
    :endless => expect least is none
    :too_long => panic("a drawn rule is short")
  }
}

fn nonempty(all: Texts) -> Texts { all.difference(texts([""])) }

fn check_findings(found: Catalog, node: Size, expected: Expected) {
  Expected { real, with_placeholders, with_empty_gaps, with_optional_gaps } = expected
  check_finding(found, found.finding(node), real, with_placeholders, least_size(with_empty_gaps))

  outlines = nonempty(with_placeholders)
  expect (found.second_finding(node) is not none) == (real.has("") and not outlines.is_empty())
  if found.second_finding(node) is some(second) {
    check_finding(found, second, nonempty(real), outlines, least_size(nonempty(with_optional_gaps)))
  }
}

fn check_alternatives(found: Catalog, models: [Model], listed: [Alternative], forms: [Expression]) {
  expect listed.map(each => each.notation) == forms.map(form => form.notation())
  for at, form in forms {
    check_findings(found, listed[at].node, expected_for(models, form))
  }
}

fn first_bytes(all: Texts) -> List<u8> {
  Set.of(all.filter_map(text => text.get(0))).keys().sorted()
}

fn bytes_in(ranges: [Range]) -> List<u8> {
  ranges.flat_map(range => List.filled_by(range.high - range.low + 1, at => u8(range.low + at)))
}

fn check_first_characters(found: Catalog, id: Size, expected: Expected) {
  first = found.first_characters(id)
  leading = first_bytes(expected.with_placeholders)
  expect bytes_in(first.ranges) == leading.filter(byte => label_for(byte).is_empty())
  expect bytes_in(first.ranges_if_gaps_are_empty) == first_bytes(expected.with_empty_gaps)

  labels = leading.map(byte => label_for(byte).lower_ascii()).filter(label => not label.is_empty())
  expect first.gaps.map(label => label.lower_ascii()).sorted() == labels.sorted()
}

// Returns the rules that are named where no part around them has a text.
fn Model.holdups(self, form: Expression) -> List<Text> {
  if not @texts_of(form).is_empty() { return [] }
  match form {
    :name(name) => [name]
    :sequence(parts) | :choice(parts) => parts.flat_map(part => @holdups(part))
    :repeat(_, item) | :list(_, item) => @holdups(item)
    else => panic("a literal or a gap has a text")
  }
}

// Returns a draft, and the rules that it has. Its definitions are in any order.
fn random_draft(edit rng: Rng, has_gaps: Bool) -> (Text, List<Rule>) {
  var leaves = literals + List.filled_by(6, at => Expression.name("{Char("rR"[at / 4])}{at % 4}"))
  if has_gaps { leaves.extend([:prose("Y"), :prose("Z")]) }

  var heads = List<(Size, Text)>(), rules = List.filled(rule_count, Rule {})
  for id in 0..rule_count {
    rules[id].is_incomplete = has_gaps and rng.below(6) == 0
    if not rules[id].is_incomplete { heads.push((id, "=")) }
    if rng.below(3) == 0 { heads.push((id, "=/")) }
    if rng.below(8) == 0 and not rules[id].is_incomplete { heads.push((id, "=")) }
  }

  rng.shuffle(edit heads)
  var draft = ""
  for (id, operator) in heads {
    body = drawn.body(edit rng, leaves, 2)
    draft.add("r{id} {operator} {drawn.tokens(edit rng, body).join(" ")}\n")
    if has_gaps and rng.below(8) == 0 {
      draft.add("r{id} {operator} \"a\" | \"1\"\n")
      rules[id].is_incomplete = true
    }

    // An alternative that an earlier definition had isn't listed again.
    added = drawn.alternatives_of(body).filter(form => not rules[id].alternatives.has(form))
    rules[id].alternatives.append(added)
  }

  (draft + "top = r0 r1 r2 r3", rules)
}

fn check_random_draft(seed: u64, has_gaps: Bool) {
  var rng = random.new(seed)
  (draft, rules) = random_draft(edit rng, has_gaps)
  found = catalog_of(draft)
  models = Gaps.all.map(gaps => Model(rules, gaps))
  for at, rule in rules {
    id = found.grammar.find("r{at}") else panic("the top rule uses it")
    expected = expected_for(models, :name("r{at}"))
    check_findings(found, id, expected)
    check_first_characters(found, id, expected)
    expect found.is_endless(id) == expected.with_empty_gaps.is_empty()
    expect Listing(found).rules_in(:endless).has(id) == expected.with_empty_gaps.is_empty()

    choices = found.translation.choices[id]
    check_alternatives(found, models, choices.top, rule.alternatives)
    nested =
      rule.alternatives.flat_map(form => drawn.all_in(form)).filter(form => form is :choice(_))
    expect choices.nested.size == nested.size
    for number, choice in nested {
      check_alternatives(found, models, choices.nested[number], drawn.alternatives_of(choice))
    }
  }
}

test "examples, endless rules and first characters agree with the model" (seed: u64) {
  set_time_limit(120s)
  check_random_draft(seed, has_gaps: false)
}

test "they agree where a draft has undefined names, prose and unreadable rules" (seed: u64) {
  set_time_limit(120s)
  check_random_draft(seed, has_gaps: true)
}

test "a rule is held up by just the endless rules that it can't get past" (seed: u64) {
  var rng = random.new(seed)
  leaves = List.filled_by(rule_count, at => Expression.name("r{at}")) + [:prose("Y")]
  body = drawn.body(edit rng, leaves, 3)
  others = "r0 = r0\nr1 = SP r1\nr2 = r0 / r1\nr3 = \"\""
  found = catalog_of("top = {drawn.tokens(edit rng, body).join(" ")}\n{others}")
  model = Model { gaps: :empty, rules: [Texts(), Texts(), Texts(), texts([""])] }
  blamed = found.endless_parts(0).map(id => found.grammar.rules[id].name)
  expect blamed.sorted() == Set.of(model.holdups(body)).keys().sorted()
  expect blamed.is_empty() == not found.is_endless(0)
}
