// Compares the whole way from a draft's text to its findings with a slow model, which lists the
// texts that follow each rule. It cuts each text to its first few characters, so that the lists are
// finite.
import random { Rng }
import ./catalog { Finding }

const kept = 4
const rule_count = 4

type Form =
  | any_case(Text)
  | exact(Text)
  | digits
  | rule(Size)
  | both(Form, Form)
  | either(Form, Form)
  | option(Form)
  | repeat(Int, Int?, Form)
  | list(Int, Int?, Form)

type Texts = Set<Text>

fn random_form(edit rng: Rng, depth: Int) -> Form {
  least = rng.below(3)
  most: Int? = if rng.below(2) == 0 { none } else { least + rng.below(2) }
  match rng.below(if depth == 0 { 6 } else { 16 }) {
    0 => :any_case(["", "a", "1A"][rng.below(3)])
    1 => :exact(["a", "A1"][rng.below(2)])
    2 => :digits
    3..=5 => :rule(rng.below(rule_count))
    6..=9 => :both(random_form(edit rng, depth - 1), random_form(edit rng, depth - 1))
    10..=11 => :either(random_form(edit rng, depth - 1), random_form(edit rng, depth - 1))
    12 => :option(random_form(edit rng, depth - 1))
    13..=14 => :repeat(least, most, random_form(edit rng, depth - 1))
    else => :list(least, most, random_form(edit rng, depth - 1))
  }
}

fn written(form: Form) -> Text {
  match form {
    :any_case(text) => "\"{text}\""
    :exact(text) => "%d{text.bytes.map(byte => "{Int(byte)}").join(".")}"
    :digits => "%x31-32"
    :rule(id) => "R{id}"
    :both(first, second) => "{written(first)} {written(second)}"
    :either(first, second) => "({written(first)} / {written(second)})"
    :option(item) => "[{written(item)}]"
    :repeat(least, most, item) => "{least}*{most.map(n => "{n}") else ""}({written(item)})"
    :list(least, most, item) => "{least}#{most.map(n => "{n}") else ""}({written(item)})"
  }
}

fn texts(items: [Str]) -> Texts { Set.of(items.map(item => "{item}")) }

fn product(starts: Texts, ends: Texts) -> Texts {
  var all = Texts()
  for start in starts {
    for end in ends {
      all.add((start + end).first_bytes(kept))
      if start.size == kept { break }
    }
  }

  all
}

// Returns the texts of `first` followed by any number of `next`, with a total count in the range.
// Counts beyond `kept` can only add texts that are cut to ones already there.
fn runs(first: Texts, next: Texts, least: Int, most: Int?) -> Texts {
  var all = if least == 0 { texts([""]) } else { Texts() }, run = copy first
  for count in 1..=(most else kept + 1) {
    if count >= least { all.add_all(run) }
    run = product(run, next)
  }

  all
}

fn texts_of(form: Form, rules: [Texts]) -> Texts {
  match form {
    :any_case(text) => texts([text.lower_ascii(), text.upper_ascii()])
    :exact(text) => texts([text])
    :digits => texts(["1", "2"])
    :rule(id) => rules[id]
    :both(first, second) => product(texts_of(first, rules), texts_of(second, rules))
    :either(first, second) => texts_of(first, rules).union(texts_of(second, rules))
    :option(item) => texts_of(item, rules).union(texts([""]))
    :repeat(least, most, item) => {
      items = texts_of(item, rules)
      runs(items, items, least, most)
    }
    :list(least, most, item) => {
      items = texts_of(item, rules)
      blanks = runs(texts([" ", "\t"]), texts([" ", "\t"]), 0, none)
      runs(items, product(product(product(blanks, texts([","])), blanks), items), least, most)
    }
  }
}

fn texts_of_rules(rules: [List<Form>]) -> List<Texts> {
  var known = rules.map(_ => Texts())
  loop {
    var next = rules.map(_ => Texts())
    for id, forms in rules {
      for form in forms { next[id].add_all(texts_of(form, known)) }
    }

    if next == known { return known }
    known = next
  }
}

fn check_finding(finding: Finding, expected: Texts) {
  least = expected.map(text => text.size).min() else {
    expect finding is :endless
    return
  }

  :shortest(example) = finding else panic("there should be an example")
  start = example.start().first_items(kept).map(symbol => "{Char(u8(symbol))}").join("")
  expect expected.has(start) and min(example.size, kept) == least
}

test "examples, endless rules and first characters agree with the model" (seed: u64) {
  set_time_limit(120s)
  var rng = random.new(seed), rules = List<List<Form>>(), draft = ""
  for id in 0..rule_count {
    // The empty string keeps a choice from being taken for several alternatives of the rule.
    forms =
      List.filled_by(1 + rng.below(2), _ => Form.both(random_form(edit rng, 2), :any_case("")))
    draft.add("r{id} = {forms.map(form => written(form)).join("\n  / ")}\n")
    rules.push(forms)
  }

  found = catalog.read(draft)
  expected = texts_of_rules(rules)
  for id, forms in rules {
    check_finding(found.finding(id), expected[id])
    expect found.is_endless(id) == expected[id].is_empty()
    for at, form in forms {
      check_finding(
        found.finding(found.translation.choices[id].top[at].node),
        texts_of(form, expected),
      )
    }

    var first = List<Int>()
    for range in found.first_characters(id).ranges {
      for symbol in range.low..=range.high { first.push(symbol) }
    }

    expect Set.of(first)
      == Set.of(expected[id].filter_map(text => text.get(0).map(byte => Int(byte))))
  }
}
