// Turns a grammar's rules into the nodes of a network. A rule's node has the same number as the
// rule.
import ./expression { Case, Count, Expression, optional }
import ./grammar { Grammar, Rule }
import ./network { Network, Node, NodeId, Range, Symbol }

// Something that the draft doesn't spell out: prose, or a rule that's undefined or unreadable.
pub data Gap { label: Text }

// What to take a gap for.
pub type Reading =
  | impossible   // No text follows it, so whatever follows a rule does so whatever the gaps mean.
  | placeholder  // It's one symbol of its own, which `gap_for` recognizes.
  | empty        // It's as short as it could possibly be.

pub data Alternative { notation: Text, node: NodeId }

// The alternatives of a rule, and those of each choice that's nested in them.
pub data Choices { top: List<Alternative>, nested: List<List<Alternative>> }

pub type Translation {
  pub readonly nodes: List<Node>,  // A gap is its placeholder here.
  pub readonly gaps: List<Gap> = [],
  pub readonly choices: List<Choices> = [],  // for each rule
}

// What's being translated, and the nested choices that the current rule has had so far.
type Translator { grammar: read Grammar, output: Translation, nested: List<List<Alternative>> = [] }

pub fn translate(grammar: Grammar) -> Translation {
  output = Translation { nodes: List.filled(grammar.rules.size, Node.nothing) }
  var translator = Translator { grammar, output }
  for id, rule in grammar.rules {
    body = translator.rule(rule)
    translator.output.nodes[id] = :named(body)
  }

  take translator.output
}

pub fn Translation.network(self, reading: Reading) -> Network {
  claim result.nodes == @nodes.map(node => read_as(node, reading))

  Network { nodes: @nodes.map(node => read_as(node, reading)) }
}

// Real characters are never negative.
pub fn read_as(node: Node, reading: Reading) -> Node {
  is_gap = node is :one_of(range) and range.low < 0
  match reading {
    :impossible if is_gap => :nothing
    :empty if is_gap => :empty
    else => node
  }
}

// Returns the gap that a placeholder stands for, or none for a real character.
pub fn Translation.gap_for(self, symbol: Symbol) -> read Gap? { @gaps.get(-1 - symbol) }

fn Translator.rule(edit self, rule: Rule) -> NodeId {
  top = @alternatives(rule.alternatives)
  var parts = top.map(alternative => alternative.node)
  if rule.is_incomplete() { parts.push(@gap("<{rule.name}>")) }
  @output.choices.push(Choices { top, nested: replace(edit @nested, []) })
  @any_of(parts)
}

fn Translator.alternatives(edit self, parts: [Expression]) -> List<Alternative> {
  parts.map(part => Alternative { notation: part.notation(), node: @expression(part) })
}

fn Translator.expression(edit self, expression: Expression) -> NodeId {
  match expression {
    :string(text, case) => @all_of(text.bytes.map(byte => @letter(byte, case)))
    :values(values) => @all_of(values.map(value => @symbol(value)))
    :range(low, high) => @add(:one_of(Range { low, high }))
    :name(name) => @grammar.find(name) else panic("every name that's used has a rule")
    :prose(_) => @gap(expression.notation())
    :sequence(parts) => @all_of(parts.map(part => @expression(part)))
    :choice(parts) => @nested_choice(parts)
    :repeat(count, item) => @add(:repeat(count, @expression(item)))
    :list(count, item) => @list(count, @expression(item))
  }
}

fn Translator.nested_choice(edit self, parts: [Expression]) -> NodeId {
  // Its place is taken first, so that it's listed before the choices inside it.
  at = @nested.size
  @nested.push([])
  alternatives = @alternatives(parts)
  node = @any_of(alternatives.map(alternative => alternative.node))
  @nested[at] = alternatives
  node
}

// RFC 9110 has a sender write 1#item as: item *( OWS "," OWS item )
fn Translator.list(edit self, count: Count, item: NodeId) -> NodeId {
  if count.most == 0 { return @add(:empty) }

  blank = @any_of([@symbol(' '), @symbol('\t')])
  blanks = @add(:repeat(Count { least: 0, most: none }, blank))
  another = @all_of([blanks, @symbol(','), blanks, item])
  others = Count { least: max(count.least - 1, 0), most: count.most.map(most => most - 1) }
  items = @all_of([item, @add(:repeat(others, another))])
  if count.least == 0 { @add(:repeat(optional, items)) } else { items }
}

fn Translator.letter(edit self, byte: u8, case: Case) -> NodeId {
  if case is :exact_case or not byte.is_letter() { return @symbol(byte) }

  // The case that's written goes first, so that it's the one in the example.
  @any_of([@symbol(byte), @symbol(byte ^ 0x20)])
}

fn Translator.symbol(edit self, symbol: Symbol) -> NodeId {
  @add(:one_of(Range { low: symbol, high: symbol }))
}

fn Translator.gap(edit self, label: Str) -> NodeId {
  @output.gaps.push(Gap { label })
  @symbol(-@output.gaps.size)
}

// This and `any_of` split their parts in half, so that a long list doesn't nest deeply.
fn Translator.all_of(edit self, parts: [NodeId]) -> NodeId {
  match parts {
    [] => @add(:empty)
    [only] => only
    else => @add(:both(@all_of(parts[..parts.size / 2]), @all_of(parts[parts.size / 2..])))
  }
}

fn Translator.any_of(edit self, parts: [NodeId]) -> NodeId {
  match parts {
    [] => @add(:nothing)
    [only] => only
    else => @add(:either(@any_of(parts[..parts.size / 2]), @any_of(parts[parts.size / 2..])))
  }
}

fn Translator.add(edit self, node: Node) -> NodeId {
  @output.nodes.push(node)
  @output.nodes.size - 1
}
