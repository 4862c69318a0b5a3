// Turns a grammar's rules into the nodes of a network. A rule's node has the same number as the
// rule.
import ./expression { Case, Count, Expression, optional }
import ./grammar { Grammar, Rule }
import ./meaning { Draft, Sample, follows_expression, follows_rule }
import ./network {
  Network, Node, NodeId, Range, Symbol, follows, gap_position, is_character, placeholder,
}
import ./proofs/labels { are_labeled, are_linked, are_listed, has_term, term_for }
import ./proofs/terms { Term, list_of, rule_term, term_of, terms_of }

// Something that the draft doesn't spell out: prose, or a rule that's undefined or unreadable.
pub data Gap { label: Text }

// What to take a gap for.
pub type Reading =
  | impossible   // No text follows it, so whatever follows a rule does so whatever the gaps mean.
  | placeholder  // It's one symbol of its own, which `gap_for` recognizes.
  | optional     // It's that symbol or empty, so it's as short as it could be, empty or not.

pub type Alternative {
  pub readonly form: ProofOnly<Expression>,
  pub readonly notation: Text,
  pub readonly node: NodeId,
}

fn Alternative.new(form: Expression, node: NodeId) -> Alternative {
  Alternative { form: proof_only(form), notation: form.notation(), node }
}

// The alternatives of a rule, and those of each choice that's nested in them.
pub data Choices { top: List<Alternative>, nested: List<List<Alternative>> }

pub type Translation {
  pub readonly source: ProofOnly<Grammar>,
  pub readonly nodes: List<Node>,  // A gap is its placeholder here.
  pub readonly gaps: List<Gap>,
  pub readonly choices: List<Choices>,  // for each rule
  terms: ProofOnly<List<Term>>,         // for each node
}
  claim are_labeled(@source.rules.size, @nodes, @gaps, @terms)
  claim are_linked(@source, @nodes, @terms)
  claim @choices.size == @source.rules.size
  claim every id, listed in @choices { are_choices_of(@source, @terms, listed, @source.rules[id]) }

spec fn are_choices_of(grammar: Grammar, terms: [Term], choices: Choices, rule: Rule) -> Bool {
  choices.top.map(alternative => alternative.form) == rule.alternatives
    and are_listed(grammar, terms, choices.top)
    and every choice in choices.nested { are_listed(grammar, terms, choice) }
}

// What's being translated, and the nested choices that the current rule has had so far.
type Translator {
  grammar: read Grammar,
  nodes: List<Node>,
  terms: ProofOnly<List<Term>>,
  gaps: List<Gap> = [],
  gap_positions: Map<Text, Size> = Map(),  // by their labels
  nested: List<List<Alternative>> = [],
}
  claim are_labeled(@grammar.rules.size, @nodes, @gaps, @terms)
  claim every at, gap in @gaps { @gap_positions.get(gap.label) == at }
  claim every label, at in @gap_positions { at < @gaps.size and @gaps[at].label == label }
  claim every choice in @nested { are_listed(@grammar, @terms, choice) }

pub fn translate(grammar: Grammar) -> Translation {
  claim identical(result.source, grammar)

  var translator = Translator {
    grammar,
    nodes: List.filled(grammar.rules.size, Node.nothing),
    terms: proof_only(labels.rule_terms(grammar.rules.size)),
  }

  var bodies = List<Node>(), choices = List<Choices>()
  for id, rule in grammar.rules {
    invariant identical(translator.grammar, grammar) and bodies.size == id and choices.size == id
    invariant every done in 0..id {
      bodies[done] is :named(body)
        and has_term(translator.terms, body, rule_term(grammar, grammar.rules[done]))
        and are_choices_of(grammar, translator.terms, choices[done], grammar.rules[done])
    }

    (body, listed) = translator.rule(rule)
    bodies.push(:named(body))
    choices.push(listed)
  }

  Translation {
    source: proof_only(grammar),
    nodes: bodies + translator.nodes[bodies.size..],
    gaps: translator.gaps,
    choices,
    terms: translator.terms,
  }
}

// The node of each rule and each listed alternative allows just the texts that the draft does.
pub spec fn Translation.is_faithful(self, reading: Reading, nodes: [Node]) -> Bool {
  draft = Draft { grammar: @source, gaps: @gaps, reading }
  every id in 0..@source.rules.size {
    (every sample: Sample {
      follows(nodes, id, sample.text) == follows_rule(draft, id, sample.text)
    })
      and are_faithful(draft, nodes, @choices[id].top)
      and every choice in @choices[id].nested { are_faithful(draft, nodes, choice) }
  }
}

pub spec fn are_faithful(draft: Draft, nodes: [Node], alternatives: [Alternative]) -> Bool {
  every alternative in alternatives {
    every sample: Sample {
      follows(nodes, alternative.node, sample.text)
        == follows_expression(draft, alternative.form, sample.text)
    }
  }
}

pub fn Translation.network(self, reading: Reading) -> Network {
  claim @is_faithful(reading, result.nodes)
  claim result.nodes == @nodes.map(node => read_as(node, reading))

  nodes = @nodes.map(node => read_as(node, reading))
  proof labels.all_agree(labels.Labeled {
    draft: Draft { grammar: @source, gaps: @gaps, reading },
    unread: @nodes,
    nodes,
    terms: @terms,
  })

  Network { nodes }
}

pub fn read_as(node: Node, reading: Reading) -> Node {
  :one_of(range) = node else return node
  if is_character(range.low) { return node }
  match reading {
    :impossible => :nothing
    :placeholder => node
    :optional => :at_most_one_of(range)
  }
}

// Returns the gap that a placeholder stands for, or none for a real character.
pub fn Translation.gap_for(self, symbol: Symbol) -> read Gap? {
  @gaps.get(try gap_position(symbol))
}

// Nodes were only added, and this one is the term's.
spec fn Translator.has_added(self, before: Translator, id: NodeId, term: Term) -> Bool {
  @extends(before) and has_term(@terms, id, term)
}

spec fn Translator.extends(self, before: Translator) -> Bool {
  identical(@grammar, before.grammar)
    and before.terms.is_prefix_of(@terms)
    and before.nested.size <= @nested.size
}

spec fn Translator.terms_at(self, ids: [NodeId]) -> [Term] {
  ids.map(id => @terms.get(id) else :nothing)
}

spec fn Translator.has_terms(self, ids: [NodeId], terms: [Term]) -> Bool {
  ids.size == terms.size and every at, id in ids { has_term(@terms, id, terms[at]) }
}

fn Translator.rule(edit self, rule: Rule) -> (NodeId, Choices) {
  claim identical(@grammar, old @grammar) and (old @terms).is_prefix_of(@terms)
  claim has_term(@terms, result.0, rule_term(@grammar, rule))
  claim are_choices_of(@grammar, @terms, result.1, rule)

  top = @alternatives(rule.alternatives)
  var parts = top.map(alternative => alternative.node)
  if rule.is_incomplete() { parts.push(@gap(rule.name)) }
  spec known = terms_of(@grammar, rule.alternatives)
  prove @terms_at(parts) == if rule.is_incomplete() { known + [:gap(rule.name)] } else { known }
  body = @any_of(parts)
  (body, Choices { top, nested: replace(edit @nested, []) })
}

fn Translator.alternatives(edit self, parts: [Expression]) -> List<Alternative> {
  claim @extends(old self) and are_listed(@grammar, @terms, result)
  claim result.map(alternative => alternative.form) == parts

  nodes = @expressions(parts)
  List.filled_by(parts.size, at => Alternative(parts[at], nodes[at]))
}

fn Translator.expressions(edit self, parts: [Expression]) -> List<NodeId> {
  claim @extends(old self) and @has_terms(result, terms_of(@grammar, parts))

  var nodes = List<NodeId>()
  for part in parts { nodes.push(@expression(part)) }

  nodes
}

fn Translator.expression(edit self, expression: Expression) -> NodeId {
  claim @has_added(old self, result, term_of(@grammar, expression))

  match expression {
    :string(text, case) => @string(text, case)
    :values(values) => @values(values)
    :range(low, high) => @add(:one_of(Range { low, high }))
    :name(name) => @grammar.find(name) else panic("every name that's used has a rule")
    :prose(words) => @gap(words)
    :sequence(parts) => {
      nodes = @expressions(parts)
      prove @terms_at(nodes) == terms_of(@grammar, parts)
      @all_of(nodes)
    }
    :choice(parts) => @nested_choice(parts)
    :repeat(count, item) => @add(:repeat(count, @expression(item)))
    :list(count, item) => @list(count, @expression(item))
  }
}

fn Translator.nested_choice(edit self, parts: [Expression]) -> NodeId {
  claim @has_added(old self, result, terms.any_of(terms_of(@grammar, parts)))

  // Its place is taken first, so that it's listed before the choices inside it.
  at = @nested.size
  @nested.push([])
  alternatives = @alternatives(parts)
  nodes = alternatives.map(alternative => alternative.node)
  prove @terms_at(nodes) == terms_of(@grammar, parts)
  @nested[at] = alternatives
  @any_of(nodes)
}

// RFC 9110 has a sender write 1#item as: item *( OWS "," OWS item )
fn Translator.list(edit self, count: Count, item: NodeId) -> NodeId {
  proved require item < @nodes.size
  claim @has_added(old self, result, list_of(count, (old @terms)[item]))

  if count.most == 0 { return @add(:empty) }

  blank = @add(:either(@symbol(' '), @symbol('\t')))
  blanks = @add(:repeat(Count { least: 0, most: none }, blank))
  comma = @add(:both(blanks, @symbol(',')))
  another = @add(:both(comma, @add(:both(blanks, item))))
  others = Count { least: max(count.least - 1, 0), most: count.most.map(most => most - 1) }
  items = @add(:both(item, @add(:repeat(others, another))))
  if count.least == 0 { @add(:repeat(optional, items)) } else { items }
}

fn Translator.string(edit self, text: Str, case: Case) -> NodeId {
  claim @has_added(old self, result, terms.all_of(text.bytes.map(byte => terms.letter(byte, case))))

  spec letters = text.bytes.map(byte => terms.letter(byte, case))
  var nodes = List<NodeId>()
  for byte in text.bytes { nodes.push(@letter(byte, case)) }

  prove @terms_at(nodes) == letters
  @all_of(nodes)
}

fn Translator.values(edit self, values: [u32]) -> NodeId {
  claim @has_added(old self, result, terms.all_of(values.map(value => terms.symbol(value))))

  spec symbols = values.map(value => terms.symbol(value))
  var nodes = List<NodeId>()
  for value in values { nodes.push(@symbol(value)) }

  prove @terms_at(nodes) == symbols
  @all_of(nodes)
}

fn Translator.letter(edit self, byte: u8, case: Case) -> NodeId {
  claim @has_added(old self, result, terms.letter(byte, case))

  if case is :exact_case or not byte.is_letter() { return @symbol(byte) }

  // The case that's written goes first, so that it's the one in the example.
  @add(:either(@symbol(byte), @symbol(byte ^ 0x20)))
}

fn Translator.symbol(edit self, value: u32) -> NodeId {
  claim @has_added(old self, result, terms.symbol(value))

  @add(:one_of(Range { low: value, high: value }))
}

// Gaps with the same label have the same placeholder.
fn Translator.gap(edit self, name: Str) -> NodeId {
  claim @has_added(old self, result, :gap(name))

  label = "<{name}>"
  at = @gap_positions.get(label) else @gaps.size
  if at == @gaps.size {
    @gap_positions[label] = at
    @gaps.push(Gap { label })
  }

  @terms = proof_only(@terms + [:gap(name)])
  @nodes.push(:one_of(Range { low: placeholder(at), high: placeholder(at) }))
  @nodes.size - 1
}

// This and `any_of` split their parts in half, so that a long list doesn't nest deeply.
fn Translator.all_of(edit self, parts: [NodeId]) -> NodeId {
  proved require every part in parts { part < @nodes.size }
  claim @has_added(old self, result, terms.all_of((old self).terms_at(parts)))

  if parts is [only] { return only }
  if parts.is_empty() { return @add(:empty) }

  half = parts.size / 2
  spec all = @terms_at(parts)
  prove @terms_at(parts[..half]) == all[..half]
  first = @all_of(parts[..half])
  prove @terms_at(parts[half..]) == all[half..]
  @add(:both(first, @all_of(parts[half..])))
}

fn Translator.any_of(edit self, parts: [NodeId]) -> NodeId {
  proved require every part in parts { part < @nodes.size }
  claim @has_added(old self, result, terms.any_of((old self).terms_at(parts)))

  if parts is [only] { return only }
  if parts.is_empty() { return @add(:nothing) }

  half = parts.size / 2
  spec all = @terms_at(parts)
  prove @terms_at(parts[..half]) == all[..half]
  first = @any_of(parts[..half])
  prove @terms_at(parts[half..]) == all[half..]
  @add(:either(first, @any_of(parts[half..])))
}

fn Translator.add(edit self, node: Node) -> NodeId {
  proved require node.refers_below(@nodes.size) and node is not :named(_) | :at_most_one_of(_)
  proved require if node is :one_of(range) { range.low >= 0 }
  claim @has_added(old self, result, term_for(node, old @terms))

  @terms = proof_only(@terms + [term_for(node, @terms)])
  @nodes.push(node)
  @nodes.size - 1
}
