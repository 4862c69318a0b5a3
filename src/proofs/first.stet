part of first

spec fn has(node: Node, symbol: Symbol) -> Bool {
  node is :one_of(range) | :at_most_one_of(range) and range.low <= symbol <= range.high
}

// Whatever the inner node can begin with, the outer one can too.
spec fn leads(nodes: [Node], inner: Int, outer: Int) -> Bool {
  every symbol: Symbol {
    if can_begin(nodes, inner, symbol) { can_begin(nodes, outer, symbol) }
  }
}

spec fn is_leading_part(solved: Solved, id: NodeId, inner: Int) -> Bool {
  id < solved.net.nodes.size
    and (leading_parts(solved, id).0 == inner or leading_parts(solved, id).1 == inner)
}

spec fn has_marked_parts(solved: Solved, is_marked: [Bool], id: NodeId) -> Bool {
  every inner in 0..is_marked.size {
    if is_leading_part(solved, id, inner) { is_marked[inner] }
  }
}

proof fn leading_nodes_decide(solved: Solved, is_leading: [Bool], root: NodeId) {
  require is_leading.size == solved.net.nodes.size and root < is_leading.size and is_leading[root]
  require every id in 0..is_leading.size {
    if is_leading[id] {
      leads(solved.net.nodes, id, root) and has_marked_parts(solved, is_leading, id)
    }
  }

  claim every symbol: Symbol {
    can_begin(solved.net.nodes, root, symbol)
      == is_marked_symbol(solved.net.nodes, is_leading, symbol)
  }

  nodes = solved.net.nodes
  prove every symbol: Symbol {
    every id in 0..nodes.size {
      if has(nodes[id], symbol) { can_begin(nodes, id, symbol) }
    }
  } by {
    network.follows_leaf(nodes, id, [symbol])
  }

  prove every expansion: Expansion {
    if is_valid(nodes, expansion) and expansion.id == root and expansion.text.size > 0 {
      is_marked_symbol(nodes, is_leading, expansion.text[0])
    }
  } by {
    first_symbol_is_marked(solved, is_leading, expansion)
  }
}

spec fn is_marked_symbol(nodes: [Node], is_marked: [Bool], symbol: Symbol) -> Bool {
  any id in 0..min(nodes.size, is_marked.size) { is_marked[id] and has(nodes[id], symbol) }
}

// No first character is missed: it comes from the first part whose text isn't empty, and that's a
// leading part.
proof fn first_symbol_is_marked(solved: Solved, is_marked: [Bool], expansion: Expansion) {
  require is_marked.size == solved.net.nodes.size
  require every id in 0..is_marked.size {
    if is_marked[id] { has_marked_parts(solved, is_marked, id) }
  }

  require is_valid(solved.net.nodes, expansion) and is_marked[expansion.id]
  require expansion.text.size > 0
  claim is_marked_symbol(solved.net.nodes, is_marked, expansion.text[0])

  prove every part in expansion.parts {
    if is_marked[part.id] and part.text.size > 0 {
      is_marked_symbol(solved.net.nodes, is_marked, part.text[0])
    }
  } by {
    first_symbol_is_marked(solved, is_marked, part)
  }

  begins_in_leading_part(solved, expansion)
}

proof fn begins_in_leading_part(solved: Solved, expansion: Expansion) {
  require is_valid(solved.net.nodes, expansion) and expansion.text.size > 0
  claim has(solved.net.nodes[expansion.id], expansion.text[0]) or any part in expansion.parts {
    is_leading_part(solved, expansion.id, part.id) and begins(part, part.id, expansion.text[0])
  }

  joined_begins_in_part(expansion.parts)
}

proof fn joined_begins_in_part(parts: [Expansion]) {
  claim if joined(parts).size > 0 {
    any part in parts { begins(part, part.id, joined(parts)[0]) }
  }

  if parts.size > 0 { joined_begins_in_part(parts[1..]) }
}

// No first character is made up: a leading part's text can be completed with the other parts'
// examples.
proof fn parts_lead(solved: Solved, id: NodeId) {
  require id < solved.net.nodes.size
  claim every inner: Int {
    if is_leading_part(solved, id, inner) { leads(solved.net.nodes, inner, id) }
  }

  nodes = solved.net.nodes
  prove every part: Expansion {
    if is_valid(nodes, part) and is_leading_part(solved, id, part.id) and part.text.size > 0 {
      can_begin(nodes, id, part.text[0])
    }
  } by {
    part_is_completed(solved, id, part)
  }
}

proof fn part_is_completed(solved: Solved, id: NodeId, part: Expansion) {
  require is_valid(solved.net.nodes, part) and part.text.size > 0
  require is_leading_part(solved, id, part.id)
  claim can_begin(solved.net.nodes, id, part.text[0])

  nodes = solved.net.nodes
  match nodes[id] {
    :nothing | :empty | :one_of(_) | :at_most_one_of(_) => {}
    :named(_) | :either(_, _) => network.follows_part(nodes, id, part.id, part.text)
    :repeat(count, _) => network.follows_repeat(nodes, id, part.text, max(count.least, 1))
    :both(first, second) => {
      if solved.example(first) is some(start) and solved.example(second) is some(end) {
        network.follows_both(nodes, id, part.text, end.whole)
        network.follows_both(nodes, id, start.whole, part.text)
      }
    }
  }
}
