// Finds the nodes that can be empty, and then each node's shortest example that isn't, by Knuth's
// extension of Dijkstra's algorithm to grammars.
part proofs/shortest

import ./example { Amount, Example, huge }
import ./network { Expansion, Network, Node, NodeId, follows, is_valid, joined }

// A node that has a better example waiting, and what that one costs.
type Waiting { cost: (Amount, Amount), id: NodeId }

// A network, with what was found for each node.
pub type Solved {
  pub readonly net: Network,
  pub readonly can_be_empty: List<Bool>,
  pub readonly nonempty: List<Example?>,  // none if no text follows it, or only the empty one
}
  claim are_the_empty_ones(@net.nodes, @can_be_empty)
  claim @nonempty.size == @net.nodes.size
  claim are_real(@net.nodes, @nonempty)
  claim are_shortest(@net.nodes, @nonempty)

// Returns a shortest example, or none if no text follows the node.
pub fn Solved.example(self, id: NodeId) -> Example? {
  require id < @net.nodes.size
  claim if result is some(found) { follows(@net.nodes, id, found.whole) }
  claim every expansion: Expansion {
    if is_valid(@net.nodes, expansion) and expansion.id == id {
      result is some(found) and found.size <= expansion.text.size
    }
  }

  if @can_be_empty[id] { example.empty() } else { @nonempty[id] }
}

pub fn solve(take net: Network) -> Solved {
  claim result.net == old net
  claim terminates

  users = users_of(net)
  can_be_empty = find_empty(net, users)
  nonempty = find_nonempty(net, users, can_be_empty)
  Solved { net, can_be_empty, nonempty }
}

fn find_empty(net: Network, users: [List<NodeId>]) -> List<Bool> {
  proved require are_users(net.nodes, users)
  claim are_the_empty_ones(net.nodes, result)

  nodes = net.nodes
  var can_be_empty = List.filled(nodes.size, false), pending = List<NodeId>()
  for id, node in nodes {
    if allows_empty(node, can_be_empty) { pending.push(id) }
  }

  loop {
    decreases (can_be_empty.count(is_marked => not is_marked), pending.size)

    // Every mark so far is right, and any other node that could have one is pending.
    invariant can_be_empty.size == nodes.size and can_all_be_empty(nodes, can_be_empty)
    invariant every id in 0..nodes.size {
      if allows_empty(nodes[id], can_be_empty) { can_be_empty[id] or pending.has(id) }
    }

    next = pending.pop() else break
    if can_be_empty[next] or not allows_empty(nodes[next], can_be_empty) { continue }
    proof empty_text_follows(net, can_be_empty, next)
    can_be_empty[next] = true
    pending.extend(users[next])
  }

  proof no_empty_one_is_missed(net, can_be_empty)
  can_be_empty
}

// Whether a node can be empty, going by which of its parts can.
fn allows_empty(node: Node, can_be_empty: [Bool]) -> Bool {
  require node.refers_below(can_be_empty.size)

  match node {
    :nothing | :one_of(_) => false
    :empty | :at_most_one_of(_) => true
    :named(body) => can_be_empty[body]
    :either(first, second) => can_be_empty[first] or can_be_empty[second]
    :both(first, second) => can_be_empty[first] and can_be_empty[second]
    :repeat(count, item) => count.least == 0 or can_be_empty[item]
  }
}

fn find_nonempty(net: Network, users: [List<NodeId>], can_be_empty: [Bool]) -> List<Example?> {
  proved require are_users(net.nodes, users) and are_the_empty_ones(net.nodes, can_be_empty)
  claim result.size == net.nodes.size
  claim are_real(net.nodes, result)
  claim are_shortest(net.nodes, result)

  nodes = net.nodes
  var found = List<Example?>.filled(nodes.size, none), waiting = Heap<Waiting>()
  for id in 0..nodes.size {
    invariant every other in 0..id {
      is_settled(nodes, can_be_empty, found, other) or is_waiting(waiting, other)
    }

    enqueue(net, can_be_empty, found, id, edit waiting)
  }

  // The cheapest goes first, so each node is given an example only once.
  loop {
    decreases (found.sum(each => room_to_improve(each)), waiting.size)

    // Every example so far is real, and any node that could do better is waiting for its turn.
    invariant found.size == nodes.size and are_real(nodes, found)
    invariant every id in 0..nodes.size {
      is_settled(nodes, can_be_empty, found, id) or is_waiting(waiting, id)
    }

    next = waiting.pop(is_cheaper) else break
    better = improvement(net, can_be_empty, found, next.id) else continue
    found[next.id] = better
    for at, user in users[next.id] {
      invariant every id in 0..nodes.size {
        is_settled(nodes, can_be_empty, found, id)
          or is_waiting(waiting, id)
          or users[next.id][at..].has(id)
      }

      enqueue(net, can_be_empty, found, user, edit waiting)
    }
  }

  proof settled_is_shortest(net, can_be_empty, found)
  found
}

pub spec fn are_the_empty_ones(nodes: [Node], can_be_empty: [Bool]) -> Bool {
  can_be_empty.size == nodes.size
    and every id in 0..nodes.size { can_be_empty[id] == follows(nodes, id, []) }
}

// Every example follows its node, and isn't empty.
pub spec fn are_real(nodes: [Node], found: [Example?]) -> Bool {
  every id in 0..found.size {
    if found[id] is some(example) { example.size > 0 and follows(nodes, id, example.whole) }
  }
}

// If a text that isn't empty follows a node, the node has an example, and that text isn't shorter.
pub spec fn are_shortest(nodes: [Node], found: [Example?]) -> Bool {
  every expansion: Expansion {
    if is_valid(nodes, expansion) and expansion.text.size > 0 {
      0 <= expansion.id < found.size
        and found[expansion.id] is some(example)
        and example.size <= expansion.text.size
    }
  }
}

fn is_cheaper(first: Waiting, second: Waiting) -> Bool {
  (first.cost, first.id) < (second.cost, second.id)
}

// Returns the nodes that refer to each node.
fn users_of(net: Network) -> List<List<NodeId>> {
  claim are_users(net.nodes, result)

  var users = List.filled(net.nodes.size, List<NodeId>())
  for user, node in net.nodes {
    match node {
      :nothing | :empty | :one_of(_) | :at_most_one_of(_) => {}
      :named(part) | :repeat(_, part) => users[part].push(user)
      :either(first, second) | :both(first, second) => {
        users[first].push(user)
        users[second].push(user)
      }
    }
  }

  users
}

fn enqueue(
  net: Network,
  can_be_empty: [Bool],
  found: [Example?],
  id: NodeId,
  edit waiting: Heap<Waiting>,
) {
  require found.size == net.nodes.size and id < found.size
  claim is_settled(net.nodes, can_be_empty, found, id) or is_waiting(waiting, id)
  claim every other: Int {
    if is_waiting(old waiting, other) { is_waiting(waiting, other) }
  }

  better = improvement(net, can_be_empty, found, id) else return
  waiting.push(Waiting { cost: better.cost(), id }, is_cheaper)
}

// Returns the example that a node's parts now allow, if it's better than the one that it has.
fn improvement(net: Network, can_be_empty: [Bool], found: [Example?], id: NodeId) -> Example? {
  require found.size == net.nodes.size and id < found.size
  claim if result is none { is_settled(net.nodes, can_be_empty, found, id) }
  claim if result is not none { room_to_improve(result) < room_to_improve(found[id]) }
  claim if result is some(better) {
    size_from_parts(net.nodes[id], can_be_empty, found) == better.size
  }

  claim if are_the_empty_ones(net.nodes, can_be_empty) and are_real(net.nodes, found) {
    if result is some(better) { better.size > 0 and follows(net.nodes, id, better.whole) }
  }

  candidate = from_parts(net, can_be_empty, found, id)
  if is_better(candidate, found[id]) { candidate } else { none }
}

// Returns the best example that can be made from those of the node's parts. None of them is empty.
fn from_parts(net: Network, can_be_empty: [Bool], found: [Example?], id: NodeId) -> Example? {
  require found.size == net.nodes.size and id < found.size
  spec offered = size_from_parts(net.nodes[id], can_be_empty, found)
  claim (result is none) == (offered is none)
  claim if result is some(made) { offered == made.size }
  claim if are_the_empty_ones(net.nodes, can_be_empty) and are_real(net.nodes, found) {
    if result is some(made) { made.size > 0 and follows(net.nodes, id, made.whole) }
  }

  nodes = net.nodes
  proof one_part_is_enough(net, can_be_empty, found, id)
  match nodes[id] {
    :nothing | :empty => none
    :one_of(range) | :at_most_one_of(range) => {
      single = example.one_of(range)
      proof network.follows_leaf(nodes, id, single.whole)
      single
    }
    :named(body) => {
      inner = try found[body]
      proof network.follows_part(nodes, id, body, inner.whole)
      inner
    }
    :either(first, second) => found[better_part(found, first, second)]
    // One part is enough to keep the whole from being empty.
    :both(first, second) => match (can_be_empty[first], can_be_empty[second]) {
      (true, true) => found[better_part(found, first, second)]
      (true, false) => found[second]
      (false, true) => found[first]
      (false, false) => {
        left = try found[first]
        right = try found[second]
        proof network.follows_both(nodes, id, left.whole, right.whole)
        left.followed_by(right)
      }
    }
    :repeat(count, _) if count.most == 0 => none
    :repeat(count, item) if count.least == 0 or can_be_empty[item] => found[item]
    :repeat(count, item) => {
      inner = try found[item]
      proof network.follows_repeat(nodes, id, inner.whole, count.least)
      inner.repeated(count.least)
    }
  }
}

fn better_part(found: [Example?], first: NodeId, second: NodeId) -> NodeId {
  if is_better(found[second], found[first]) { second } else { first }
}

fn is_better(candidate: Example?, current: Example?) -> Bool {
  offered = candidate else return false
  kept = current else return true
  offered.cost() < kept.cost()
}
