// A term is the tree that a node unfolds to, as far as the rules that it names. This module shows
// that the term which an expression is translated to allows just the texts that the expression
// does.
import ../expression { Case, Count, Expression }
import ../grammar { Grammar, Rule, RuleId }
import ../meaning {
  Draft, Sample, allows, fills_gap, is_blank, is_comma, is_spelled, matches, matches_in_turn,
  matches_rule, matches_times,
}
import ../network { Symbol }

pub spec type Term =
  | nothing
  | empty
  | range(Int, Int)
  | rule(RuleId)
  | gap(Text)
  | either(Term, Term)
  | both(Term, Term)
  | repeat(Count, Term)

pub spec fn yields(draft: Draft, depth: Int, term: Term, text: [Symbol]) -> Bool {
  decreases (height(term), 0)

  match term {
    :nothing => false
    :empty => text.size == 0
    :range(low, high) => text.size == 1 and low <= text[0] <= high
    :rule(id) => matches_rule(draft, depth, id, text)
    :gap(name) => fills_gap(draft, name, text)
    :either(first, second) =>
      yields(draft, depth, first, text) or yields(draft, depth, second, text)
    :both(first, second) => any end in 0..=text.size {
      yields(draft, depth, first, text[..end]) and yields(draft, depth, second, text[end..])
    }
    :repeat(count, item) => any times in 0..=count.least + text.size {
      allows(count, times) and yields_times(draft, depth, item, times, text)
    }
  }
}

pub spec fn yields_times(draft: Draft, depth: Int, item: Term, times: Int, text: [Symbol]) -> Bool {
  decreases (height(item), max(times, 0))

  if times <= 0 { return text.size == 0 }
  any end in 0..=text.size {
    yields(draft, depth, item, text[..end])
      and yields_times(draft, depth, item, times - 1, text[end..])
  }
}

pub spec fn height(term: Term) -> Int {
  claim result >= 0

  match term {
    :either(first, second) | :both(first, second) => 1 + max(height(first), height(second))
    :repeat(_, item) => 1 + height(item)
    else => 0
  }
}

pub spec fn rule_term(grammar: Grammar, rule: Rule) -> Term {
  terms = terms_of(grammar, rule.alternatives)
  any_of(if rule.is_incomplete() { terms + [:gap(rule.name)] } else { terms })
}

pub spec fn term_of(grammar: Grammar, expression: Expression) -> Term {
  match expression {
    :string(text, case) => all_of(text.bytes.map(byte => letter(byte, case)))
    :values(values) => all_of(values.map(value => symbol(value)))
    :range(low, high) => :range(low, high)
    :name(name) => if grammar.find(name) is some(id) { :rule(id) } else { :nothing }
    :prose(words) => :gap(words)
    :sequence(parts) => all_of(parts.map(part => term_of(grammar, part)))
    :choice(parts) => any_of(parts.map(part => term_of(grammar, part)))
    :repeat(count, item) => :repeat(count, term_of(grammar, item))
    :list(count, item) => list_of(count, term_of(grammar, item))
  }
}

pub spec fn terms_of(grammar: Grammar, parts: [Expression]) -> [Term] {
  parts.map(part => term_of(grammar, part))
}

pub spec fn all_of(terms: [Term]) -> Term {
  if terms.size == 0 { return :empty }
  if terms.size == 1 { return terms[0] }
  :both(all_of(terms[..terms.size / 2]), all_of(terms[terms.size / 2..]))
}

pub spec fn any_of(terms: [Term]) -> Term {
  if terms.size == 0 { return :nothing }
  if terms.size == 1 { return terms[0] }
  :either(any_of(terms[..terms.size / 2]), any_of(terms[terms.size / 2..]))
}

pub spec fn symbol(value: Int) -> Term { :range(value, value) }

pub spec fn letter(byte: u8, case: Case) -> Term {
  if case is :exact_case or not byte.is_letter() { return symbol(byte) }
  :either(symbol(byte), symbol(byte ^ 0x20))
}

pub spec fn blanks() -> Term {
  :repeat(Count { least: 0, most: none }, :either(symbol(' '), symbol('\t')))
}

pub spec fn after_comma(item: Term) -> Term {
  :both(:both(blanks(), symbol(',')), :both(blanks(), item))
}

pub spec fn one_fewer(count: Count) -> Count {
  most = count.most else return Count { least: max(count.least - 1, 0), most: none }
  Count { least: max(count.least - 1, 0), most: max(most - 1, 0) }
}

pub spec fn list_of(count: Count, item: Term) -> Term {
  if count.most == 0 { return :empty }
  items = Term.both(item, :repeat(one_fewer(count), after_comma(item)))
  if count.least == 0 { :repeat(Count { least: 0, most: 1 }, items) } else { items }
}

pub proof fn rule_agrees(draft: Draft, depth: Int, id: RuleId, text: [Symbol]) {
  require id < draft.grammar.rules.size and depth >= 0
  claim matches_rule(draft, depth + 1, id, text)
    == yields(draft, depth, rule_term(draft.grammar, draft.grammar.rules[id]), text)

  rule = draft.grammar.rules[id]
  terms = terms_of(draft.grammar, rule.alternatives)
  prove every at in 0..terms.size {
    yields(draft, depth, terms[at], text) == matches(draft, depth, rule.alternatives[at], text)
  } by {
    expression_agrees(draft, depth, rule.alternatives[at], text)
  }

  any_of_chooses(draft, depth, terms, text)
  any_of_chooses(draft, depth, terms + [:gap(rule.name)], text)
}

spec fn agree(draft: Draft, depth: Int, term: Term, expression: Expression) -> Bool {
  every sample: Sample {
    yields(draft, depth, term, sample.text) == matches(draft, depth, expression, sample.text)
  }
}

pub proof fn expression_agrees(draft: Draft, depth: Int, expression: Expression, text: [Symbol]) {
  claim yields(draft, depth, term_of(draft.grammar, expression), text)
    == matches(draft, depth, expression, text)

  grammar = draft.grammar
  match expression {
    :string(written, case) => string_agrees(draft, depth, written, case, text)
    :values(values) => values_agree(draft, depth, values, text)
    :range(_, _) | :name(_) | :prose(_) => {}
    :choice(parts) => {
      terms = terms_of(grammar, parts)
      prove every at in 0..parts.size {
        yields(draft, depth, terms[at], text) == matches(draft, depth, parts[at], text)
      } by {
        expression_agrees(draft, depth, parts[at], text)
      }

      any_of_chooses(draft, depth, terms, text)
    }
    :sequence(parts) => {
      terms = terms_of(grammar, parts)
      prove every at in 0..parts.size { agree(draft, depth, terms[at], parts[at]) } by {
        prove every sample: Sample {
          yields(draft, depth, terms[at], sample.text)
            == matches(draft, depth, parts[at], sample.text)
        } by {
          expression_agrees(draft, depth, parts[at], sample.text)
        }
      }

      all_of_is_in_turn(draft, depth, terms, text)
      sequence_agrees(draft, depth, terms, parts, text)
    }
    :repeat(count, item) | :list(count, item) => {
      term = term_of(grammar, item)
      prove every sample: Sample {
        yields(draft, depth, term, sample.text) == matches(draft, depth, item, sample.text)
      } by {
        expression_agrees(draft, depth, item, sample.text)
      }

      repeat_agrees(draft, depth, count, term, item, text)
      list_agrees(draft, depth, count, term, item, text)
    }
  }
}

proof fn any_of_chooses(draft: Draft, depth: Int, terms: [Term], text: [Symbol]) {
  claim yields(draft, depth, any_of(terms), text)
    == any term in terms { yields(draft, depth, term, text) }

  if terms.size > 1 {
    any_of_chooses(draft, depth, terms[..terms.size / 2], text)
    any_of_chooses(draft, depth, terms[terms.size / 2..], text)
  }
}

spec fn yields_in_turn(draft: Draft, depth: Int, terms: [Term], text: [Symbol]) -> Bool {
  if terms.size == 0 { return text.size == 0 }
  any end in 0..=text.size {
    yields(draft, depth, terms[0], text[..end])
      and yields_in_turn(draft, depth, terms[1..], text[end..])
  }
}

spec fn splits_at(
  draft: Draft,
  depth: Int,
  terms: [Term],
  half: Int,
  text: [Symbol],
  end: Int,
) -> Bool {
  0 <= half <= terms.size
    and 0 <= end <= text.size
    and yields_in_turn(draft, depth, terms[..half], text[..end])
    and yields_in_turn(draft, depth, terms[half..], text[end..])
}

proof fn halves_join(draft: Draft, depth: Int, terms: [Term], half: Int, text: [Symbol], end: Int) {
  require splits_at(draft, depth, terms, half, text, end)
  claim yields_in_turn(draft, depth, terms, text)

  if half > 0 {
    prove every first in 0..=end {
      if yields(draft, depth, terms[0], text[..first])
          and yields_in_turn(draft, depth, terms[1..half], text[first..end]) {
        yields_in_turn(draft, depth, terms[1..], text[first..])
      }
    } by {
      halves_join(draft, depth, terms[1..], half - 1, text[first..], end - first)
    }
  }
}

proof fn whole_splits(draft: Draft, depth: Int, terms: [Term], half: Int, text: [Symbol]) {
  require 0 <= half <= terms.size and yields_in_turn(draft, depth, terms, text)
  claim any end in 0..=text.size { splits_at(draft, depth, terms, half, text, end) }

  if half == 0 {} else {
    prove every first in 0..=text.size {
      if yields(draft, depth, terms[0], text[..first])
          and yields_in_turn(draft, depth, terms[1..], text[first..]) {
        any end in 0..=text.size { splits_at(draft, depth, terms, half, text, end) }
      }
    } by {
      whole_splits(draft, depth, terms[1..], half - 1, text[first..])
      prove every more in 0..=text.size - first {
        if splits_at(draft, depth, terms[1..], half - 1, text[first..], more) {
          splits_at(draft, depth, terms, half, text, first + more)
        }
      }
    }
  }
}

proof fn all_of_is_in_turn(draft: Draft, depth: Int, terms: [Term], text: [Symbol]) {
  claim yields(draft, depth, all_of(terms), text) == yields_in_turn(draft, depth, terms, text)

  if terms.size > 1 {
    half = terms.size / 2
    prove every end in 0..=text.size {
      splits_at(draft, depth, terms, half, text, end)
        == (yields(draft, depth, all_of(terms[..half]), text[..end])
          and yields(draft, depth, all_of(terms[half..]), text[end..]))
    } by {
      all_of_is_in_turn(draft, depth, terms[..half], text[..end])
      all_of_is_in_turn(draft, depth, terms[half..], text[end..])
    }

    if yields_in_turn(draft, depth, terms, text) { whole_splits(draft, depth, terms, half, text) }
    prove every end in 0..=text.size {
      if splits_at(draft, depth, terms, half, text, end) {
        yields_in_turn(draft, depth, terms, text)
      }
    } by {
      halves_join(draft, depth, terms, half, text, end)
    }
  }
}

proof fn sequence_agrees(
  draft: Draft,
  depth: Int,
  terms: [Term],
  parts: [Expression],
  text: [Symbol],
) {
  require terms.size == parts.size
  require every at in 0..parts.size { agree(draft, depth, terms[at], parts[at]) }
  claim yields_in_turn(draft, depth, terms, text) == matches_in_turn(draft, depth, parts, text)

  if parts.size > 0 {
    prove every end in 0..=text.size {
      yields(draft, depth, terms[0], text[..end]) == matches(draft, depth, parts[0], text[..end])
        and yields_in_turn(draft, depth, terms[1..], text[end..])
          == matches_in_turn(draft, depth, parts[1..], text[end..])
    } by {
      sequence_agrees(draft, depth, terms[1..], parts[1..], text[end..])
    }
  }
}

spec fn is_single(term: Term) -> Bool { term is :range(_, _) | :either(:range(_, _), :range(_, _)) }

spec fn has(term: Term, value: Int) -> Bool {
  match term {
    :range(low, high) => low <= value <= high
    :either(first, second) => has(first, value) or has(second, value)
    else => false
  }
}

proof fn singles_line_up(draft: Draft, depth: Int, terms: [Term], text: [Symbol]) {
  require every term in terms { is_single(term) }
  claim yields_in_turn(draft, depth, terms, text)
    == (text.size == terms.size and every at in 0..text.size { has(terms[at], text[at]) })

  if terms.size > 0 and text.size > 0 { singles_line_up(draft, depth, terms[1..], text[1..]) }
}

proof fn string_agrees(draft: Draft, depth: Int, written: Text, case: Case, text: [Symbol]) {
  claim yields(draft, depth, term_of(draft.grammar, :string(written, case)), text)
    == matches(draft, depth, :string(written, case), text)

  terms = written.bytes.map(byte => letter(byte, case))
  all_of_is_in_turn(draft, depth, terms, text)
  singles_line_up(draft, depth, terms, text)
  prove every at in 0..min(text.size, terms.size) {
    has(terms[at], text[at]) == is_spelled(text[at], written[at], case)
  } by {
    letter_agrees(written[at], case, text[at])
  }
}

proof fn letter_agrees(byte: u8, case: Case, value: Symbol) {
  claim has(letter(byte, case), value) == is_spelled(value, byte, case)
}

proof fn values_agree(draft: Draft, depth: Int, values: List<u32>, text: [Symbol]) {
  claim yields(draft, depth, all_of(values.map(value => symbol(value))), text)
    == (text.size == values.size and every at in 0..text.size { text[at] == values[at] })

  terms = values.map(value => symbol(value))
  all_of_is_in_turn(draft, depth, terms, text)
  singles_line_up(draft, depth, terms, text)
}

proof fn repeat_agrees(
  draft: Draft,
  depth: Int,
  count: Count,
  term: Term,
  item: Expression,
  text: [Symbol],
) {
  require agree(draft, depth, term, item)
  claim yields(draft, depth, :repeat(count, term), text)
    == matches(draft, depth, :repeat(count, item), text)

  prove every times in 0..=count.least + text.size {
    yields_times(draft, depth, term, times, text)
      == matches_times(draft, depth, item, times, false, text)
  } by {
    times_agree(draft, depth, term, item, times, false, text)
  }
}

spec fn matches_once(
  draft: Draft,
  depth: Int,
  item: Expression,
  is_list: Bool,
  text: [Symbol],
  end: Int,
) -> Bool {
  0 <= end <= text.size and any start in 0..=end {
    (if is_list { is_comma(text[..start]) } else { start == 0 })
      and matches(draft, depth, item, text[start..end])
  }
}

proof fn times_agree(
  draft: Draft,
  depth: Int,
  term: Term,
  item: Expression,
  times: Int,
  is_list: Bool,
  text: [Symbol],
) {
  require agree(draft, depth, term, item)
  decreases max(times, 0)
  claim yields_times(draft, depth, if is_list { after_comma(term) } else { term }, times, text)
    == matches_times(draft, depth, item, times, is_list, text)

  each_one = if is_list { after_comma(term) } else { term }
  if times > 0 {
    prove every end in 0..=text.size {
      yields_times(draft, depth, each_one, times - 1, text[end..])
        == matches_times(draft, depth, item, times - 1, is_list, text[end..])
    } by {
      times_agree(draft, depth, term, item, times - 1, is_list, text[end..])
    }

    prove every end in 0..=text.size {
      yields(draft, depth, each_one, text[..end])
        == matches_once(draft, depth, item, is_list, text, end)
    } by {
      once_agrees(draft, depth, term, item, is_list, text, end)
    }
  }
}

proof fn once_agrees(
  draft: Draft,
  depth: Int,
  term: Term,
  item: Expression,
  is_list: Bool,
  text: [Symbol],
  end: Int,
) {
  require agree(draft, depth, term, item) and 0 <= end <= text.size
  claim yields(draft, depth, if is_list { after_comma(term) } else { term }, text[..end])
    == matches_once(draft, depth, item, is_list, text, end)

  if is_list { comma_comes_first(draft, depth, term, text[..end]) }
}

proof fn comma_comes_first(draft: Draft, depth: Int, term: Term, text: [Symbol]) {
  claim yields(draft, depth, after_comma(term), text) == any start in 0..=text.size {
    is_comma(text[..start]) and yields(draft, depth, term, text[start..])
  }

  terms = [blanks(), symbol(','), blanks(), term]
  all_of_is_in_turn(draft, depth, terms, text)
  prove every start in 0..=text.size {
    splits_at(draft, depth, terms, 3, text, start)
      == (is_comma(text[..start]) and yields(draft, depth, term, text[start..]))
  } by {
    comma_agrees(draft, depth, text[..start])
  }

  if yields_in_turn(draft, depth, terms, text) { whole_splits(draft, depth, terms, 3, text) }
}

proof fn comma_agrees(draft: Draft, depth: Int, text: [Symbol]) {
  claim yields_in_turn(draft, depth, [blanks(), symbol(','), blanks()], text) == is_comma(text)

  rest = Term.both(symbol(','), blanks())
  prove every at in 0..=text.size {
    yields(draft, depth, blanks(), text[..at]) == is_blank(text[..at])
      and yields(draft, depth, rest, text[at..])
        == (at < text.size and text[at] == ',' and is_blank(text[at + 1..]))
  } by {
    if at < text.size { blanks_agree(draft, depth, text[at..][1..]) }
  }
}

proof fn blanks_agree(draft: Draft, depth: Int, text: [Symbol]) {
  claim yields(draft, depth, blanks(), text) == is_blank(text)

  blank = Term.either(symbol(' '), symbol('\t'))
  prove every times in 0..=text.size {
    yields_times(draft, depth, blank, times, text) == (text.size == times and is_blank(text))
  } by {
    so_many_blanks(draft, depth, times, text)
  }
}

pub proof fn repeats(
  draft: Draft,
  depth: Int,
  count: Count,
  item: Term,
  times: Int,
  text: [Symbol],
) {
  decreases max(times, 0)
  claim if allows(count, times) and yields_times(draft, depth, item, times, text) {
    yields(draft, depth, :repeat(count, item), text)
  }

  if times > count.least + text.size and yields_times(draft, depth, item, times, text) {
    one_is_empty(draft, depth, item, times, text)
    repeats(draft, depth, count, item, times - 1, text)
  }
}

proof fn one_is_empty(draft: Draft, depth: Int, item: Term, times: Int, text: [Symbol]) {
  require times > text.size and yields_times(draft, depth, item, times, text)
  decreases times
  claim yields_times(draft, depth, item, times - 1, text)

  prove every end in 1..=text.size {
    if yields_times(draft, depth, item, times - 1, text[end..]) {
      yields_times(draft, depth, item, times - 2, text[end..])
    }
  } by {
    one_is_empty(draft, depth, item, times - 1, text[end..])
  }
}

proof fn so_many_blanks(draft: Draft, depth: Int, times: Int, text: [Symbol]) {
  require times >= 0
  claim yields_times(draft, depth, :either(symbol(' '), symbol('\t')), times, text)
    == (text.size == times and is_blank(text))

  if times > 0 {
    if text.size > 0 { so_many_blanks(draft, depth, times - 1, text[1..]) }
  }
}

spec fn has_others(
  draft: Draft,
  depth: Int,
  count: Count,
  item: Expression,
  text: [Symbol],
  end: Int,
) -> Bool {
  0 <= end <= text.size and any others in 0..=count.least + text.size {
    allows(count, others + 1) and matches_times(draft, depth, item, others, true, text[end..])
  }
}

proof fn list_agrees(
  draft: Draft,
  depth: Int,
  count: Count,
  term: Term,
  item: Expression,
  text: [Symbol],
) {
  require agree(draft, depth, term, item)
  claim yields(draft, depth, list_of(count, term), text)
    == matches(draft, depth, :list(count, item), text)

  if count.most != 0 {
    others = Term.repeat(one_fewer(count), after_comma(term))
    prove every end in 0..=text.size {
      yields(draft, depth, term, text[..end]) == matches(draft, depth, item, text[..end])
        and yields(draft, depth, others, text[end..])
          == has_others(draft, depth, count, item, text, end)
    } by {
      others_agree(draft, depth, count, term, item, text, end)
    }

    option_agrees(draft, depth, :both(term, others), text)
  }
}

proof fn others_agree(
  draft: Draft,
  depth: Int,
  count: Count,
  term: Term,
  item: Expression,
  text: [Symbol],
  end: Int,
) {
  require agree(draft, depth, term, item) and count.most != 0 and 0 <= end <= text.size
  claim yields(draft, depth, :repeat(one_fewer(count), after_comma(term)), text[end..])
    == has_others(draft, depth, count, item, text, end)

  prove every others in 0..=count.least + text.size {
    allows(one_fewer(count), others) == allows(count, others + 1)
      and yields_times(draft, depth, after_comma(term), others, text[end..])
        == matches_times(draft, depth, item, others, true, text[end..])
      and if allows(count, others + 1)
          and matches_times(draft, depth, item, others, true, text[end..]) {
            yields(draft, depth, :repeat(one_fewer(count), after_comma(term)), text[end..])
          }
  } by {
    times_agree(draft, depth, term, item, others, true, text[end..])
    repeats(draft, depth, one_fewer(count), after_comma(term), others, text[end..])
  }
}

proof fn option_agrees(draft: Draft, depth: Int, term: Term, text: [Symbol]) {
  claim yields(draft, depth, :repeat(Count { least: 0, most: 1 }, term), text)
    == (text.size == 0 or yields(draft, depth, term, text))

  prove yields_times(draft, depth, term, 1, text) == yields(draft, depth, term, text)
}
