// A grammar as a list of small nodes, and what it means for a text to follow one. The claims about
// examples and first characters are all in terms of `follows`.
part proofs/network

import ./expression { Count }

pub type NodeId = Size

// One item of a text. It's a character's number, or if it's negative, the placeholder for a gap.
pub type Symbol = Int

pub fn is_character(symbol: Symbol) -> Bool { symbol >= 0 }

// The first gap's placeholder is -1, the second's is -2, and so on.
pub fn placeholder(gap: Size) -> Symbol { -1 - gap }

pub fn gap_position(symbol: Symbol) -> Int? {
  if is_character(symbol) { none } else { -1 - symbol }
}

pub data Range { low: Symbol, high: Symbol } where low <= high

// One range can hold both kinds of symbol. These two return its part of each kind.
pub fn Range.characters(self) -> Range? {
  if is_character(@high) { Range { low: max(@low, 0), high: @high } } else { none }
}

pub fn Range.placeholders(self) -> Range? {
  if is_character(@low) { none } else { Range { low: @low, high: min(@high, placeholder(0)) } }
}

pub type Node =
  | nothing  // No text follows it.
  | empty
  | one_of(Range)
  | at_most_one_of(Range)
  | named(NodeId)  // A rule, which stands for its right side.
  | either(NodeId, NodeId)
  | both(NodeId, NodeId)  // One and then the other.
  | repeat(Count, NodeId)

pub data Network { nodes: List<Node> } where nodes.all(node => node.refers_below(nodes.size))

pub fn Node.refers_below(self, limit: Size) -> Bool {
  match self {
    :nothing | :empty | :one_of(_) | :at_most_one_of(_) => true
    :named(part) | :repeat(_, part) => part < limit
    :either(first, second) | :both(first, second) => first < limit and second < limit
  }
}

// How a node expands into a text. It's a finite tree, so an endless rule has none.
pub spec data Expansion { id: Int, text: List<Symbol>, parts: List<Expansion> }

pub spec fn is_valid(nodes: [Node], expansion: Expansion) -> Bool {
  is_valid_step(nodes, expansion) and every part in expansion.parts { is_valid(nodes, part) }
}

// Whether the top of the tree is one that its node allows.
pub spec fn is_valid_step(nodes: [Node], expansion: Expansion) -> Bool {
  text = expansion.text
  parts = expansion.parts
  0 <= expansion.id < nodes.size and match nodes[expansion.id] {
    :nothing => false
    :empty => text.size == 0
    :one_of(range) => text.size == 1 and range.low <= text[0] <= range.high
    :at_most_one_of(range) =>
      text.size == 0 or (text.size == 1 and range.low <= text[0] <= range.high)
    :named(body) => parts.size == 1 and parts[0].id == body and text == parts[0].text
    :either(first, second) =>
      parts.size == 1 and (parts[0].id == first or parts[0].id == second) and text == parts[0].text
    :both(first, second) => parts.size == 2
      and parts[0].id == first
      and parts[1].id == second
      and text == parts[0].text + parts[1].text
    :repeat(count, item) => count.least <= parts.size
      and (if count.most is some(most) { parts.size <= most })
      and (every part in parts { part.id == item })
      and text == joined(parts)
  }
}

pub spec fn joined(parts: [Expansion]) -> [Symbol] {
  if parts.size == 0 { [] } else { parts[0].text + joined(parts[1..]) }
}

pub spec fn copies(text: [Symbol], count: Int) -> [Symbol] {
  if count <= 0 { [] } else { text + copies(text, count - 1) }
}

pub spec fn follows(nodes: [Node], id: Int, text: [Symbol]) -> Bool {
  any expansion: Expansion { expands(nodes, expansion, id, text) }
}

pub spec fn expands(nodes: [Node], expansion: Expansion, id: Int, text: [Symbol]) -> Bool {
  is_valid(nodes, expansion) and expansion.id == id and expansion.text == text
}

// The second network is like the first, except that it may allow texts where the first has nothing.
pub spec fn is_filled_in(narrow: [Node], wide: [Node]) -> Bool {
  narrow.size == wide.size
    and every id in 0..narrow.size { narrow[id] is :nothing or narrow[id] == wide[id] }
}
