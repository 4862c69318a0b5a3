// Finds the characters that a text following a node can begin with.
part proofs/first

import ./network { Expansion, Node, NodeId, Range, Symbol, follows, is_valid, joined }
import ./shortest { Solved }

// Some text that follows the node begins with this symbol.
pub spec fn can_begin(nodes: [Node], id: Int, symbol: Symbol) -> Bool {
  any expansion: Expansion { is_valid(nodes, expansion) and begins(expansion, id, symbol) }
}

pub spec fn begins(expansion: Expansion, id: Int, symbol: Symbol) -> Bool {
  expansion.id == id and expansion.text.size > 0 and expansion.text[0] == symbol
}

pub spec fn covers(ranges: [Range], symbol: Symbol) -> Bool {
  any range in ranges { range.low <= symbol <= range.high }
}

// Returns the first characters, as ranges that are in order and apart.
pub fn characters(solved: Solved, root: NodeId) -> List<Range> {
  require root < solved.net.nodes.size
  claim terminates
  claim every symbol: Symbol {
    covers(result, symbol) == can_begin(solved.net.nodes, root, symbol)
  }

  nodes = solved.net.nodes
  is_leading = leading_nodes(solved, root)
  var ranges = List<Range>()
  for id, node in nodes {
    invariant every symbol: Symbol {
      covers(ranges, symbol)
        == any earlier in 0..id { is_leading[earlier] and has(nodes[earlier], symbol) }
    }

    if is_leading[id] and node is :one_of(range) | :at_most_one_of(range) { ranges.push(range) }
  }

  proof leading_nodes_decide(solved, is_leading, root)
  merged(ranges)
}

// Marks the root, its leading parts, their leading parts and so on.
fn leading_nodes(solved: Solved, root: NodeId) -> List<Bool> {
  require root < solved.net.nodes.size
  claim result.size == solved.net.nodes.size and result[root]
  claim every id in 0..result.size {
    if result[id] {
      leads(solved.net.nodes, id, root) and has_marked_parts(solved, result, id)
    }
  }

  var is_leading = List.filled(solved.net.nodes.size, false), pending: List<NodeId> = [root]
  is_leading[root] = true
  loop {
    decreases (is_leading.count(is_marked => not is_marked), pending.size)
    invariant every id in pending { id < is_leading.size and is_leading[id] }
    invariant every id in 0..is_leading.size {
      if is_leading[id] {
        leads(solved.net.nodes, id, root)
          and (pending.has(id) or has_marked_parts(solved, is_leading, id))
      }
    }

    next = pending.pop() else return is_leading
    (first, second) = leading_parts(solved, next)
    proof parts_lead(solved, next)
    if first is some(part) and not replace(edit is_leading[part], true) { pending.push(part) }
    if second is some(part) and not replace(edit is_leading[part], true) { pending.push(part) }
  }
}

// Returns the parts of a node that its first character can come from.
fn leading_parts(solved: Solved, id: NodeId) -> (NodeId?, NodeId?) {
  require id < solved.net.nodes.size

  match solved.net.nodes[id] {
    :nothing | :empty | :one_of(_) | :at_most_one_of(_) => (none, none)
    :named(body) => (body, none)
    :either(first, second) => (first, second)
    :repeat(count, item) => (if count.most == 0 { none } else { item }, none)
    // A text can't begin in one part if it could never finish in the other.
    :both(first, second) => match (solved.example(first), solved.example(second)) {
      (some(start), some(_)) => (first, if start.size == 0 { second } else { none })
      else => (none, none)
    }
  }
}

fn merged(take ranges: List<Range>) -> List<Range> {
  claim every symbol: Symbol { covers(result, symbol) == covers(old ranges, symbol) }

  ranges.sort_by(range => range.low)
  var apart = List<Range>()
  for at, range in ranges {
    invariant every symbol: Symbol { covers(apart, symbol) == covers(ranges[..at], symbol) }

    if apart.last() is some(last) and last.low <= range.low and range.low - 1 <= last.high {
      apart[apart.size - 1] = Range { low: last.low, high: max(last.high, range.high) }
    } else {
      apart.push(range)
    }
  }

  apart
}
