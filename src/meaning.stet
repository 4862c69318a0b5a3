// What it means for a text to follow a draft's rules, taken from RFC 5234, RFC 7405 and RFC 9110.
// It's only for claims, and says nothing of networks, so that their translation can be held to it.
import ./expression { Case, Count, Expression }
import ./grammar { Grammar, RuleId }
import ./network { Symbol }
import ./translation { Gap, Reading }

// A draft's rules, and what its gaps are taken for.
pub spec data Draft { grammar: Grammar, gaps: List<Gap>, reading: Reading }

// A text and a number with no limit on their size.
pub spec data Sample { text: List<Symbol> }
pub spec data Number { value: Int }

pub spec fn follows_rule(draft: Draft, id: RuleId, text: [Symbol]) -> Bool {
  any depth: Number { matches_rule(draft, depth.value, id, text) }
}

pub spec fn follows_expression(draft: Draft, expression: Expression, text: [Symbol]) -> Bool {
  any depth: Number { matches(draft, depth.value, expression, text) }
}

// The text follows the rule, with rules nested at most `depth` deep.
pub spec fn matches_rule(draft: Draft, depth: Int, id: RuleId, text: [Symbol]) -> Bool {
  decreases (max(depth, 0), 0, 0)

  if depth <= 0 or id >= draft.grammar.rules.size { return false }
  rule = draft.grammar.rules[id]
  (any alternative in rule.alternatives { matches(draft, depth - 1, alternative, text) })
    or ((rule.origin is :undefined or rule.is_unreadable) and fills_gap(draft, rule.name, text))
}

pub spec fn matches(draft: Draft, depth: Int, expression: Expression, text: [Symbol]) -> Bool {
  decreases (max(depth, 0), weight(expression), 0)

  match expression {
    :string(written, case) => text.size == written.size
      and every at in 0..text.size { is_spelled(text[at], written[at], case) }
    :values(values) => text.size == values.size
      and every at in 0..text.size { text[at] == values[at] }
    :range(low, high) => text.size == 1 and low <= text[0] <= high
    :name(name) => draft.grammar.find(name) is some(id) and matches_rule(draft, depth, id, text)
    :prose(words) => fills_gap(draft, words, text)
    :choice(parts) => any part in parts { matches(draft, depth, part, text) }
    :sequence(parts) => matches_in_turn(draft, depth, parts, text)
    // Items beyond these bounds could only be empty ones that the count doesn't ask for.
    :repeat(count, item) => any times in 0..=count.least + text.size {
      allows(count, times) and matches_times(draft, depth, item, times, false, text)
    }
    :list(count, item) => (count.least == 0 and text.size == 0) or any end in 0..=text.size {
      matches(draft, depth, item, text[..end]) and any others in 0..=count.least + text.size {
        allows(count, others + 1) and matches_times(draft, depth, item, others, true, text[end..])
      }
    }
  }
}

pub spec fn matches_in_turn(draft: Draft, depth: Int, parts: [Expression], text: [Symbol]) -> Bool {
  decreases (max(depth, 0), total_weight(parts), 1)

  if parts.size == 0 { return text.size == 0 }
  any end in 0..=text.size {
    matches(draft, depth, parts[0], text[..end])
      and matches_in_turn(draft, depth, parts[1..], text[end..])
  }
}

// The text is that many items, each of which comes after a comma if they're in a list.
pub spec fn matches_times(
  draft: Draft,
  depth: Int,
  item: Expression,
  times: Int,
  is_list: Bool,
  text: [Symbol],
) -> Bool {
  decreases (max(depth, 0), weight(item), max(times, 0))

  if times <= 0 { return text.size == 0 }
  any end in 0..=text.size {
    matches_times(draft, depth, item, times - 1, is_list, text[end..]) and any start in 0..=end {
      (if is_list { is_comma(text[..start]) } else { start == 0 })
        and matches(draft, depth, item, text[start..end])
    }
  }
}

pub spec fn allows(count: Count, times: Int) -> Bool {
  count.least <= times and if count.most is some(most) { times <= most }
}

pub spec fn is_spelled(symbol: Symbol, written: u8, case: Case) -> Bool {
  symbol == written
    or (case is :any_case and match written {
      'a'..='z' => symbol == written - 32
      'A'..='Z' => symbol == written + 32
      else => false
    })
}

// A comma, with any spaces and tabs on each side.
pub spec fn is_comma(text: [Symbol]) -> Bool {
  any at in 0..text.size {
    text[at] == ',' and is_blank(text[..at]) and is_blank(text[at + 1..])
  }
}

pub spec fn is_blank(text: [Symbol]) -> Bool {
  every symbol in text { symbol == ' ' or symbol == '\t' }
}

pub spec fn fills_gap(draft: Draft, name: Str, text: [Symbol]) -> Bool {
  match draft.reading {
    :impossible => false
    :placeholder => text.size == 1 and is_placeholder(draft.gaps, name, text[0])
    :optional => text.size == 0 or (text.size == 1 and is_placeholder(draft.gaps, name, text[0]))
  }
}

pub spec fn is_placeholder(gaps: [Gap], name: Str, symbol: Symbol) -> Bool {
  -gaps.size <= symbol < 0 and gaps[-1 - symbol].label == "<{name}>"
}

// These two only show that the definitions above aren't circular.
pub spec fn weight(expression: Expression) -> Int {
  claim result >= 1

  match expression {
    :sequence(parts) | :choice(parts) => 1 + total_weight(parts)
    :repeat(_, item) | :list(_, item) => 1 + weight(item)
    else => 1
  }
}

pub spec fn total_weight(parts: [Expression]) -> Int {
  claim result >= 0 and every part in parts { weight(part) <= result }

  if parts.size == 0 { 0 } else { weight(parts[0]) + total_weight(parts[1..]) }
}
