// A translation labels each of its nodes with the term that it unfolds to.
import ../grammar { Grammar }
import ../meaning { is_placeholder }
import ../network { Node, NodeId }
import ../translation { Alternative, Gap }
import ./terms { Term, rule_term, term_of }

pub spec fn has_term(terms: [Term], id: NodeId, term: Term) -> Bool {
  id < terms.size and terms[id] == term
}

pub spec fn rule_terms(count: Size) -> [Term] {
  claim result.size == count and every id in 0..count { result[id] == :rule(id) }

  if count == 0 { [] } else { rule_terms(count - 1) + [:rule(count - 1)] }
}

// The term of a node that's neither a rule nor a gap.
pub spec fn term_for(node: Node, terms: [Term]) -> Term {
  if not node.refers_below(min(terms.size, 1 << 56)) { return :nothing }
  match node {
    :nothing | :named(_) => :nothing
    :empty => :empty
    :one_of(range) => :range(range.low, range.high)
    :either(first, second) => :either(terms[first], terms[second])
    :both(first, second) => :both(terms[first], terms[second])
    :repeat(count, item) => :repeat(count, terms[item])
  }
}

pub spec fn fits(node: Node, term: Term, gaps: [Gap], terms: [Term]) -> Bool {
  match node {
    :nothing => term is :nothing
    :empty => term is :empty
    :named(_) => false
    :one_of(range) if range.low >= 0 => term == :range(range.low, range.high)
    :one_of(range) =>
      range.high == range.low and term is :gap(name) and is_placeholder(gaps, name, range.low)
    :either(first, second) => term is :either(left, right)
      and has_term(terms, first, left)
      and has_term(terms, second, right)
    :both(first, second) =>
      term is :both(left, right) and has_term(terms, first, left) and has_term(terms, second, right)
    :repeat(count, item) =>
      term is :repeat(times, inner) and times == count and has_term(terms, item, inner)
  }
}

pub spec fn are_labeled(rule_count: Size, nodes: [Node], gaps: [Gap], terms: [Term]) -> Bool {
  rule_count <= nodes.size
    and terms.size == nodes.size
    and (every id in 0..rule_count { terms[id] == :rule(id) })
    and (every id in rule_count..nodes.size { fits(nodes[id], terms[id], gaps, terms) })
    and every at, gap in gaps {
      every earlier in 0..at { gaps[earlier].label != gap.label }
    }
}

// Each rule's node leads to the term of its right side.
pub spec fn are_linked(grammar: Grammar, nodes: [Node], terms: [Term]) -> Bool {
  grammar.rules.size <= nodes.size and every id, rule in grammar.rules {
    nodes[id] is :named(body) and has_term(terms, body, rule_term(grammar, rule))
  }
}

pub spec fn are_listed(grammar: Grammar, terms: [Term], alternatives: [Alternative]) -> Bool {
  every alternative in alternatives {
    has_term(terms, alternative.node, term_of(grammar, alternative.form))
  }
}
