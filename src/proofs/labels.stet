// A translation labels each of its nodes with the term that it unfolds to. This module shows that
// the texts which follow a node are just those that its term yields, and so that the draft allows.
import ../expression { Expression }
import ../grammar { Grammar }
import ../meaning {
  Draft, Number, Sample, allows, follows_expression, follows_rule, is_placeholder, matches,
  matches_rule,
}
import ../network { Expansion, Node, NodeId, Symbol, expands, follows, is_valid, joined }
import ../translation { Alternative, Gap, read_as }
import ./terms {
  Term, expression_agrees, height, repeats, rule_agrees, rule_term, term_of, yields, yields_times,
}

pub spec fn has_term(terms: [Term], id: NodeId, term: Term) -> Bool {
  id < terms.size and terms[id] == term
}

pub spec fn rule_terms(count: Size) -> [Term] {
  claim result.size == count and every id in 0..count { result[id] == :rule(id) }

  if count == 0 { [] } else { rule_terms(count - 1) + [:rule(count - 1)] }
}

// The term of a node that's neither a rule nor a gap.
pub spec fn term_for(node: Node, terms: [Term]) -> Term {
  if not node.refers_below(min(terms.size, 1 << 56)) { return :nothing }
  match node {
    :nothing | :named(_) | :at_most_one_of(_) => :nothing
    :empty => :empty
    :one_of(range) => :range(range.low, range.high)
    :either(first, second) => :either(terms[first], terms[second])
    :both(first, second) => :both(terms[first], terms[second])
    :repeat(count, item) => :repeat(count, terms[item])
  }
}

pub spec fn fits(node: Node, term: Term, gaps: [Gap], terms: [Term]) -> Bool {
  match node {
    :nothing => term is :nothing
    :empty => term is :empty
    :named(_) | :at_most_one_of(_) => false
    :one_of(range) if range.low >= 0 => term == :range(range.low, range.high)
    :one_of(range) =>
      range.high == range.low and term is :gap(name) and is_placeholder(gaps, name, range.low)
    :either(first, second) => term is :either(left, right)
      and has_term(terms, first, left)
      and has_term(terms, second, right)
    :both(first, second) =>
      term is :both(left, right) and has_term(terms, first, left) and has_term(terms, second, right)
    :repeat(count, item) =>
      term is :repeat(times, inner) and times == count and has_term(terms, item, inner)
  }
}

pub spec fn are_labeled(rule_count: Size, nodes: [Node], gaps: [Gap], terms: [Term]) -> Bool {
  rule_count <= nodes.size
    and terms.size == nodes.size
    and (every id in 0..rule_count { terms[id] == :rule(id) })
    and (every id in rule_count..nodes.size { fits(nodes[id], terms[id], gaps, terms) })
    and every at, gap in gaps {
      every earlier in 0..at { gaps[earlier].label != gap.label }
    }
}

// Each rule's node leads to the term of its right side.
pub spec fn are_linked(grammar: Grammar, nodes: [Node], terms: [Term]) -> Bool {
  grammar.rules.size <= nodes.size and every id, rule in grammar.rules {
    nodes[id] is :named(body) and has_term(terms, body, rule_term(grammar, rule))
  }
}

pub spec fn are_listed(grammar: Grammar, terms: [Term], alternatives: [Alternative]) -> Bool {
  every alternative in alternatives {
    has_term(terms, alternative.node, term_of(grammar, alternative.form))
  }
}

// A translation's nodes, before and after their gaps are read.
pub spec data Labeled { draft: Draft, unread: List<Node>, nodes: List<Node>, terms: List<Term> }

pub spec fn is_sound(net: Labeled) -> Bool {
  are_labeled(net.draft.grammar.rules.size, net.unread, net.draft.gaps, net.terms)
    and are_linked(net.draft.grammar, net.unread, net.terms)
    and net.nodes.size == net.unread.size
    and every id in 0..net.nodes.size {
      net.nodes[id] == read_as(net.unread[id], net.draft.reading)
    }
}

pub proof fn all_agree(net: Labeled) {
  require is_sound(net)
  claim every id in 0..net.draft.grammar.rules.size {
    every sample: Sample {
      follows(net.nodes, id, sample.text) == follows_rule(net.draft, id, sample.text)
    }
  } by {
    node_agrees(net, id, sample.text)
  }

  claim every alternative: Alternative {
    if has_term(net.terms, alternative.node, term_of(net.draft.grammar, alternative.form)) {
      every sample: Sample {
        follows(net.nodes, alternative.node, sample.text)
          == follows_expression(net.draft, alternative.form, sample.text)
      }
    }
  } by {
    prove every other: Sample {
      follows(net.nodes, alternative.node, other.text)
        == follows_expression(net.draft, alternative.form, other.text)
    } by {
      alternative_agrees(net, alternative.node, alternative.form, other.text)
    }
  }
}

proof fn alternative_agrees(net: Labeled, id: NodeId, form: Expression, text: [Symbol]) {
  require is_sound(net) and has_term(net.terms, id, term_of(net.draft.grammar, form))
  claim follows(net.nodes, id, text) == follows_expression(net.draft, form, text)

  node_agrees(net, id, text)
  prove every depth: Number {
    yields(net.draft, depth.value, net.terms[id], text)
      == matches(net.draft, depth.value, form, text)
  } by {
    expression_agrees(net.draft, depth.value, form, text)
  }
}

spec fn ever_yields(draft: Draft, term: Term, text: [Symbol]) -> Bool {
  any depth: Number { yields(draft, depth.value, term, text) }
}

proof fn node_agrees(net: Labeled, id: NodeId, text: [Symbol]) {
  require is_sound(net) and id < net.nodes.size
  claim follows(net.nodes, id, text) == ever_yields(net.draft, net.terms[id], text)

  prove every expansion: Expansion {
    if expands(net.nodes, expansion, id, text) { ever_yields(net.draft, net.terms[id], text) }
  } by {
    expansion_is_yielded(net, size_of(expansion), expansion)
  }

  prove every depth: Number {
    if yields(net.draft, depth.value, net.terms[id], text) { follows(net.nodes, id, text) }
  } by {
    yielded_text_follows(net, depth.value, id, text)
  }
}

spec fn size_of(expansion: Expansion) -> Int {
  claim result >= 1 and every part in expansion.parts { size_of(part) < result }

  1 + expansion.parts.sum(part => size_of(part))
}

// The network allows nothing more, by induction on the expansion.
proof fn expansion_is_yielded(net: Labeled, depth: Int, expansion: Expansion) {
  require is_sound(net) and is_valid(net.nodes, expansion) and depth >= size_of(expansion)
  claim yields(net.draft, depth, net.terms[expansion.id], expansion.text)

  Expansion { id, text, parts } = expansion
  if id < net.draft.grammar.rules.size {
    expansion_is_yielded(net, depth - 1, parts[0])
    rule_agrees(net.draft, depth - 1, id, text)
  } else {
    prove every part in parts {
      is_valid(net.nodes, part) and yields(net.draft, depth, net.terms[part.id], part.text)
    } by {
      expansion_is_yielded(net, depth, part)
    }

    if net.unread[id] is :both(_, _) {
      prove text[..parts[0].text.size] == parts[0].text
        and text[parts[0].text.size..] == parts[1].text
    }

    if net.unread[id] is :repeat(count, item) {
      parts_are_yielded(net.draft, depth, net.terms[item], parts)
      repeats(net.draft, depth, count, net.terms[item], parts.size, text)
    }
  }
}

proof fn parts_are_yielded(draft: Draft, depth: Int, item: Term, parts: [Expansion]) {
  require every part in parts { yields(draft, depth, item, part.text) }
  claim yields_times(draft, depth, item, parts.size, joined(parts))

  if parts.size > 0 { parts_are_yielded(draft, depth, item, parts[1..]) }
}

// The network allows nothing less, by induction on the depth and then on the term.
proof fn yielded_text_follows(net: Labeled, depth: Int, id: NodeId, text: [Symbol]) {
  require is_sound(net) and id < net.nodes.size
  decreases (max(depth, 0), height(net.terms[id]))
  claim if yields(net.draft, depth, net.terms[id], text) { follows(net.nodes, id, text) }

  if not yields(net.draft, depth, net.terms[id], text) { return }

  match net.unread[id] {
    :nothing => {}
    :empty | :one_of(_) | :at_most_one_of(_) => network.follows_leaf(net.nodes, id, text)
    :named(body) => {
      rule_agrees(net.draft, depth - 1, id, text)
      yielded_text_follows(net, depth - 1, body, text)
      network.follows_part(net.nodes, id, body, text)
    }
    :either(first, second) => {
      chosen = if yields(net.draft, depth, net.terms[first], text) { first } else { second }
      yielded_text_follows(net, depth, chosen, text)
    }
    :both(first, second) => {
      prove every end in 0..=text.size {
        if yields(net.draft, depth, net.terms[first], text[..end])
            and yields(net.draft, depth, net.terms[second], text[end..]) {
          follows(net.nodes, id, text)
        }
      } by {
        yielded_text_follows(net, depth, first, text[..end])
        yielded_text_follows(net, depth, second, text[end..])
        network.follows_both(net.nodes, id, text[..end], text[end..])
      }
    }
    :repeat(count, item) => {
      prove every sample: Sample {
        if yields(net.draft, depth, net.terms[item], sample.text) {
          follows(net.nodes, item, sample.text)
        }
      } by {
        yielded_text_follows(net, depth, item, sample.text)
      }

      prove every times in 0..=count.least + text.size {
        if allows(count, times) and yields_times(net.draft, depth, net.terms[item], times, text) {
          follows(net.nodes, id, text)
        }
      } by {
        yielded_items_follow(net, depth, item, times, Sample { text })
        network.follows_run(net.nodes, id, times, text)
      }
    }
  }
}

proof fn yielded_items_follow(net: Labeled, depth: Int, item: NodeId, times: Int, whole: Sample) {
  require item < net.terms.size and times >= 0
  require every sample: Sample {
    if yields(net.draft, depth, net.terms[item], sample.text) {
      follows(net.nodes, item, sample.text)
    }
  }

  require yields_times(net.draft, depth, net.terms[item], times, whole.text)
  decreases times
  claim network.has_run(net.nodes, item, times, whole.text)

  text = whole.text
  if times == 0 { return }
  prove every end in 0..=text.size {
    if yields(net.draft, depth, net.terms[item], text[..end])
        and yields_times(net.draft, depth, net.terms[item], times - 1, text[end..]) {
      network.has_run(net.nodes, item, times, text)
    }
  } by {
    yielded_items_follow(net, depth, item, times - 1, Sample { text: text[end..] })
    network.run_grows(net.nodes, item, times - 1, text[..end], text[end..])
  }
}
