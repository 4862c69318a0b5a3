part of shortest

spec fn refers_to(node: Node, id: Int) -> Bool {
  match node {
    :nothing | :empty | :one_of(_) | :at_most_one_of(_) => false
    :named(part) | :repeat(_, part) => part == id
    :either(first, second) | :both(first, second) => first == id or second == id
  }
}

spec fn are_users(nodes: [Node], users: [List<NodeId>]) -> Bool {
  users.size == nodes.size and every id in 0..nodes.size {
    every user in 0..nodes.size {
      if refers_to(nodes[user], id) { users[id].has(user) }
    }
  }
}

spec fn can_all_be_empty(nodes: [Node], is_marked: [Bool]) -> Bool {
  every id in 0..is_marked.size {
    if is_marked[id] { follows(nodes, id, []) }
  }
}

proof fn empty_text_follows(net: Network, is_marked: [Bool], id: NodeId) {
  require is_marked.size == net.nodes.size and can_all_be_empty(net.nodes, is_marked)
  require id < net.nodes.size and allows_empty(net.nodes[id], is_marked)
  claim follows(net.nodes, id, [])

  nodes = net.nodes
  match nodes[id] {
    :nothing | :one_of(_) => {}
    :empty | :at_most_one_of(_) => network.follows_leaf(nodes, id, [])
    :named(body) => network.follows_part(nodes, id, body, [])
    :either(first, second) =>
      network.follows_part(nodes, id, if is_marked[first] { first } else { second }, [])
    :both(_, _) => network.follows_both(nodes, id, [], [])
    :repeat(count, item) => {
      network.empty_run(nodes, item, count.least)
      network.follows_run(nodes, id, count.least, [])
    }
  }
}

// Each node that its parts' marks allow to be empty is marked too.
spec fn is_fully_marked(net: Network, is_marked: [Bool]) -> Bool {
  is_marked.size == net.nodes.size and every id in 0..net.nodes.size {
    if allows_empty(net.nodes[id], is_marked) { is_marked[id] }
  }
}

proof fn no_empty_one_is_missed(net: Network, is_marked: [Bool]) {
  require is_fully_marked(net, is_marked) and can_all_be_empty(net.nodes, is_marked)
  claim are_the_empty_ones(net.nodes, is_marked)

  prove every expansion: Expansion {
    if is_valid(net.nodes, expansion) and expansion.text.size == 0 { is_marked[expansion.id] }
  } by {
    empty_one_is_marked(net, is_marked, expansion)
  }
}

// By induction on the expansion, whose parts are empty too.
proof fn empty_one_is_marked(net: Network, is_marked: [Bool], expansion: Expansion) {
  require is_fully_marked(net, is_marked)
  require is_valid(net.nodes, expansion) and expansion.text.size == 0
  claim is_marked[expansion.id]

  prove every part in expansion.parts {
    if part.text.size == 0 { is_marked[part.id] }
  } by {
    empty_one_is_marked(net, is_marked, part)
  }
}

// A part's example follows a sequence or a repeat, if all the rest of that can be empty.
proof fn one_part_is_enough(net: Network, can_be_empty: [Bool], found: [Example?], id: NodeId) {
  require found.size == net.nodes.size and id < found.size
  claim if are_the_empty_ones(net.nodes, can_be_empty) and are_real(net.nodes, found) {
    every part in 0..found.size {
      if network.can_stand_alone(net.nodes, id, part) and found[part] is some(inner) {
        follows(net.nodes, id, inner.whole)
      }
    }
  }

  prove every part in 0..found.size {
    if network.can_stand_alone(net.nodes, id, part)
        and found[part] is some(inner)
        and follows(net.nodes, part, inner.whole) {
      follows(net.nodes, id, inner.whole)
    }
  } by {
    if found[part] is some(own) { network.follows_alone(net.nodes, id, part, own.whole) }
  }
}

spec fn is_waiting(waiting: Heap<Waiting>, id: Int) -> Bool {
  any entry in waiting.items() { entry.id == id }
}

// A node's example is only ever replaced by one for which this is less.
spec fn room_to_improve(found: Example?) -> Int {
  claim result >= 0

  kept = found else return (huge + 1) * (huge + 1)
  kept.size * (huge + 1) + kept.awkwardness
}

spec fn size_at(found: [Example?], id: Int) -> Int? {
  if 0 <= id < found.size and found[id] is some(example) { example.size } else { none }
}

spec fn lesser_size(found: [Example?], first: Int, second: Int) -> Int? {
  left = size_at(found, first) else return size_at(found, second)
  right = size_at(found, second) else return left
  min(left, right)
}

// The least size that the examples of a node's parts allow.
spec fn size_from_parts(node: Node, can_be_empty: [Bool], found: [Example?]) -> Int? {
  match node {
    :nothing | :empty => none
    :one_of(_) | :at_most_one_of(_) => 1
    :named(body) => size_at(found, body)
    :either(first, second) => lesser_size(found, first, second)
    :both(first, second) => match (try can_be_empty.get(first), try can_be_empty.get(second)) {
      (true, true) => lesser_size(found, first, second)
      (true, false) => size_at(found, second)
      (false, true) => size_at(found, first)
      (false, false) => min((try size_at(found, first)) + (try size_at(found, second)), huge)
    }
    :repeat(count, _) if count.most == 0 => none
    :repeat(count, item) if count.least == 0 or can_be_empty.get(item) == true =>
      size_at(found, item)
    :repeat(count, item) => min(count.least * (try size_at(found, item)), huge)
  }
}

// The node's parts offer nothing shorter than its example.
spec fn is_settled(nodes: [Node], can_be_empty: [Bool], found: [Example?], id: Int) -> Bool {
  if 0 <= id < nodes.size and size_from_parts(nodes[id], can_be_empty, found) is some(offered) {
    size_at(found, id) is some(size) and size <= offered
  }
}

proof fn settled_is_shortest(net: Network, can_be_empty: [Bool], found: [Example?]) {
  require are_the_empty_ones(net.nodes, can_be_empty)
  require every id in 0..net.nodes.size { is_settled(net.nodes, can_be_empty, found, id) }
  claim are_shortest(net.nodes, found)

  prove every expansion: Expansion {
    if is_valid(net.nodes, expansion) { is_no_shorter(found, expansion) }
  } by {
    none_is_shorter(net.nodes, can_be_empty, found, expansion)
  }
}

spec fn is_no_shorter(found: [Example?], expansion: Expansion) -> Bool {
  if expansion.text.size > 0 {
    size_at(found, expansion.id) is some(size) and size <= expansion.text.size
  }
}

// By induction on the expansion: its parts are no shorter than their examples, and its node is
// settled.
proof fn none_is_shorter(
  nodes: [Node],
  can_be_empty: [Bool],
  found: [Example?],
  expansion: Expansion,
) {
  require are_the_empty_ones(nodes, can_be_empty)
  require every id in 0..nodes.size { is_settled(nodes, can_be_empty, found, id) }
  require is_valid(nodes, expansion)
  claim is_no_shorter(found, expansion)

  prove every part in expansion.parts { is_no_shorter(found, part) } by {
    none_is_shorter(nodes, can_be_empty, found, part)
  }

  if nodes[expansion.id] is :repeat(count, item) {
    joined_has_nonempty_part(expansion.parts)
    if can_be_empty.get(item) == false and size_at(found, item) is some(size) {
      joined_size(expansion.parts, count.least, size)
    }
  }
}

proof fn joined_has_nonempty_part(parts: [Expansion]) {
  claim if joined(parts).size > 0 {
    any part in parts { 0 < part.text.size <= joined(parts).size }
  }

  if parts.size > 0 { joined_has_nonempty_part(parts[1..]) }
}

proof fn joined_size(parts: [Expansion], count: Int, size: Int) {
  require 0 <= count <= parts.size and every part in parts { size <= part.text.size }
  claim count * size <= joined(parts).size

  if count > 0 { joined_size(parts[1..], count - 1, size) }
}
