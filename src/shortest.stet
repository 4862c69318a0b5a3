// Finds a shortest example for every node, by Knuth's extension of Dijkstra's algorithm to
// grammars.
part proofs/shortest

import ./example { Amount, Example, huge }
import ./network { Expansion, Network, Node, NodeId, follows, is_valid, joined }

// A node that has a better example waiting, and what that one costs.
type Waiting { cost: (Amount, Amount), id: NodeId }

// A network with an example for each node, or none for one that no text follows.
pub type Solved { pub readonly net: Network, pub readonly examples: List<Example?> }
  claim @examples.size == @net.nodes.size
  claim are_real(@net.nodes, @examples)
  claim are_shortest(@net.nodes, @examples)

pub fn solve(take net: Network) -> Solved {
  claim result.net == old net
  claim terminates

  examples = find_examples(net)
  Solved { net, examples }
}

fn find_examples(net: Network) -> List<Example?> {
  claim result.size == net.nodes.size
  claim are_real(net.nodes, result)
  claim are_shortest(net.nodes, result)

  nodes = net.nodes
  users = users_of(net)
  var found = List<Example?>.filled(nodes.size, none), waiting = Heap<Waiting>()
  for id in 0..nodes.size {
    invariant every other in 0..id {
      is_settled(nodes, found, other) or is_waiting(waiting, other)
    }

    enqueue(net, found, id, edit waiting)
  }

  // The cheapest goes first, so each node is given an example only once.
  loop {
    decreases (found.sum(each => room_to_improve(each)), waiting.size)

    // Every example so far is real, and any node that could do better is waiting for its turn.
    invariant found.size == nodes.size and are_real(nodes, found)
    invariant every id in 0..nodes.size { is_settled(nodes, found, id) or is_waiting(waiting, id) }

    next = waiting.pop(is_cheaper) else break
    better = improvement(net, found, next.id) else continue
    found[next.id] = better
    for at, user in users[next.id] {
      invariant every id in 0..nodes.size {
        is_settled(nodes, found, id) or is_waiting(waiting, id) or users[next.id][at..].has(id)
      }

      enqueue(net, found, user, edit waiting)
    }
  }

  proof settled_is_shortest(net, found)
  found
}

// Every example follows its node.
pub spec fn are_real(nodes: [Node], found: [Example?]) -> Bool {
  every id in 0..found.size {
    if found[id] is some(example) { follows(nodes, id, example.whole) }
  }
}

// If any text follows a node, the node has an example, and that text isn't shorter.
pub spec fn are_shortest(nodes: [Node], found: [Example?]) -> Bool {
  every expansion: Expansion {
    if is_valid(nodes, expansion) {
      0 <= expansion.id < found.size
        and found[expansion.id] is some(example)
        and example.size <= expansion.text.size
    }
  }
}

fn is_cheaper(first: Waiting, second: Waiting) -> Bool {
  (first.cost, first.id) < (second.cost, second.id)
}

// Returns the nodes that refer to each node.
fn users_of(net: Network) -> List<List<NodeId>> {
  claim result.size == net.nodes.size
  claim every id in 0..result.size {
    every user in 0..result.size {
      if refers_to(net.nodes[user], id) { result[id].has(user) }
    }
  }

  var users = List.filled(net.nodes.size, List<NodeId>())
  for user, node in net.nodes {
    match node {
      :nothing | :empty | :one_of(_) => {}
      :named(part) | :repeat(_, part) => users[part].push(user)
      :either(first, second) | :both(first, second) => {
        users[first].push(user)
        users[second].push(user)
      }
    }
  }

  users
}

fn enqueue(net: Network, found: [Example?], id: NodeId, edit waiting: Heap<Waiting>) {
  require found.size == net.nodes.size and id < found.size
  claim is_settled(net.nodes, found, id) or is_waiting(waiting, id)
  claim every other: Int {
    if is_waiting(old waiting, other) { is_waiting(waiting, other) }
  }

  better = improvement(net, found, id) else return
  waiting.push(Waiting { cost: better.cost(), id }, is_cheaper)
}

// Returns the example that a node's parts now allow, if it's better than the one that it has.
fn improvement(net: Network, found: [Example?], id: NodeId) -> Example? {
  require found.size == net.nodes.size and id < found.size
  claim if result is none { is_settled(net.nodes, found, id) }
  claim if result is not none { room_to_improve(result) < room_to_improve(found[id]) }
  claim if result is some(better) { size_from_parts(net.nodes[id], found) == better.size }
  claim if result is some(better) and are_real(net.nodes, found) {
    follows(net.nodes, id, better.whole)
  }

  candidate = from_parts(net, found, id)
  if is_better(candidate, found[id]) { candidate } else { none }
}

// Returns the best example that can be made from those of the node's parts.
fn from_parts(net: Network, found: [Example?], id: NodeId) -> Example? {
  require found.size == net.nodes.size and id < found.size
  claim (result is none) == (size_from_parts(net.nodes[id], found) is none)
  claim if result is some(made) { size_from_parts(net.nodes[id], found) == made.size }
  claim if result is some(made) and are_real(net.nodes, found) {
    follows(net.nodes, id, made.whole)
  }

  nodes = net.nodes
  match nodes[id] {
    :nothing => none
    :empty => {
      proof network.follows_leaf(nodes, id, [])
      example.empty()
    }
    :one_of(range) => example.one_of(range)
    :named(body) => found[body]
    :either(first, second) => {
      chosen = if is_better(found[second], found[first]) { second } else { first }
      inner = try found[chosen]
      proof network.follows_part(nodes, id, chosen, inner.whole)
      inner
    }
    :both(first, second) => {
      left = try found[first]
      right = try found[second]
      proof network.follows_both(nodes, id, left.whole, right.whole)
      left.followed_by(right)
    }
    :repeat(count, item) => {
      inner = if count.least == 0 { example.empty() } else { try found[item] }
      proof network.follows_repeat(nodes, id, inner.whole, count.least)
      inner.repeated(count.least)
    }
  }
}

fn is_better(candidate: Example?, current: Example?) -> Bool {
  offered = candidate else return false
  kept = current else return true
  offered.cost() < kept.cost()
}
