part of network

// Each lemma builds an expansion of a node from those of its parts.

proof fn is_witness(nodes: [Node], expansion: Expansion) {
  require is_valid(nodes, expansion)
  claim follows(nodes, expansion.id, expansion.text)
}

pub proof fn follows_leaf(nodes: [Node], id: Int, text: [Symbol]) {
  require 0 <= id < nodes.size
  require (nodes[id] is :empty | :at_most_one_of(_) and text.size == 0)
    or (nodes[id] is :one_of(range) | :at_most_one_of(range)
      and text.size == 1
      and range.low <= text[0] <= range.high)
  claim follows(nodes, id, text)

  is_witness(nodes, Expansion { id, text, parts: [] })
}

pub proof fn follows_part(nodes: [Node], id: Int, inner: Int, text: [Symbol]) {
  require 0 <= id < nodes.size
  require (nodes[id] is :named(body) and inner == body)
    or (nodes[id] is :either(first, second) and (inner == first or inner == second))
  claim if follows(nodes, inner, text) { follows(nodes, id, text) }

  prove every part: Expansion {
    if expands(nodes, part, inner, text) { follows(nodes, id, text) }
  } by {
    is_witness(nodes, Expansion { id, text, parts: [part] })
  }
}

pub proof fn follows_both(nodes: [Node], id: Int, start: [Symbol], end: [Symbol]) {
  require 0 <= id < nodes.size
  claim if nodes[id] is :both(first, second)
      and follows(nodes, first, start)
      and follows(nodes, second, end) {
    follows(nodes, id, start + end)
  }

  if nodes[id] is :both(first, second) {
    prove every left: Expansion {
      if expands(nodes, left, first, start) and follows(nodes, second, end) {
        follows(nodes, id, start + end)
      }
    } by {
      prove every right: Expansion {
        if expands(nodes, right, second, end) { follows(nodes, id, start + end) }
      } by {
        is_witness(nodes, Expansion { id, text: start + end, parts: [left, right] })
      }
    }
  }
}

pub proof fn follows_repeat(nodes: [Node], id: Int, text: [Symbol], times: Int) {
  require 0 <= id < nodes.size
  require nodes[id] is :repeat(count, _) and count.least <= times <= (count.most else times)
  claim if nodes[id] is :repeat(_, item) and (times == 0 or follows(nodes, item, text)) {
    follows(nodes, id, copies(text, times))
  }

  if times == 0 {
    is_witness(nodes, Expansion { id, text: [], parts: [] })
  } else if nodes[id] is :repeat(_, item) {
    prove every part: Expansion {
      if expands(nodes, part, item, text) { follows(nodes, id, copies(text, times)) }
    } by {
      is_witness(nodes, Expansion { id, text: copies(text, times), parts: clones(part, times) })
    }
  }
}

spec fn clones(part: Expansion, times: Int) -> [Expansion] {
  claim result.size == max(times, 0) and every each in result { each == part }
  claim joined(result) == copies(part.text, times)

  if times <= 0 { [] } else { [part] + clones(part, times - 1) }
}

pub proof fn stays_valid(narrow: [Node], wide: [Node], expansion: Expansion) {
  require is_filled_in(narrow, wide) and is_valid(narrow, expansion)
  claim is_valid(wide, expansion)

  prove every part in expansion.parts { is_valid(wide, part) } by {
    stays_valid(narrow, wide, part)
  }
}

// The items of a repeat.
pub spec data Run { parts: List<Expansion> }

pub spec fn is_run(nodes: [Node], run: Run, item: Int, times: Int, text: [Symbol]) -> Bool {
  run.parts.size == times
    and joined(run.parts) == text
    and every part in run.parts { is_valid(nodes, part) and part.id == item }
}

pub spec fn has_run(nodes: [Node], item: Int, times: Int, text: [Symbol]) -> Bool {
  any run: Run { is_run(nodes, run, item, times, text) }
}

pub proof fn run_grows(nodes: [Node], item: Int, times: Int, start: [Symbol], rest: [Symbol]) {
  require follows(nodes, item, start) and has_run(nodes, item, times, rest)
  claim has_run(nodes, item, times + 1, start + rest)

  prove every part: Expansion {
    if expands(nodes, part, item, start) { has_run(nodes, item, times + 1, start + rest) }
  } by {
    prove every run: Run {
      if is_run(nodes, run, item, times, rest) { has_run(nodes, item, times + 1, start + rest) }
    } by {
      prove is_run(nodes, Run { parts: [part] + run.parts }, item, times + 1, start + rest)
    }
  }
}

pub proof fn follows_run(nodes: [Node], id: Int, times: Int, text: [Symbol]) {
  require 0 <= id < nodes.size
  require nodes[id] is :repeat(count, item)
    and count.least <= times <= (count.most else times)
    and has_run(nodes, item, times, text)
  claim follows(nodes, id, text)

  if nodes[id] is :repeat(_, item) {
    prove every run: Run {
      if is_run(nodes, run, item, times, text) { follows(nodes, id, text) }
    } by {
      is_witness(nodes, Expansion { id, text, parts: run.parts })
    }
  }
}

pub proof fn empty_run(nodes: [Node], item: Int, times: Int) {
  require times == 0 or (times > 0 and follows(nodes, item, []))
  claim has_run(nodes, item, times, [])

  if times > 0 {
    empty_run(nodes, item, times - 1)
    run_grows(nodes, item, times - 1, [], [])
  }
}

// It's a part of a sequence or a repeat, all the rest of which can be empty.
pub spec fn can_stand_alone(nodes: [Node], id: Int, part: Int) -> Bool {
  0 <= id < nodes.size and match nodes[id] {
    :both(first, second) => (part == first and follows(nodes, second, []))
      or (part == second and follows(nodes, first, []))
    :repeat(count, item) =>
      part == item and count.most != 0 and (count.least == 0 or follows(nodes, item, []))
    else => false
  }
}

pub proof fn follows_alone(nodes: [Node], id: Int, part: Int, text: [Symbol]) {
  require can_stand_alone(nodes, id, part) and follows(nodes, part, text)
  claim follows(nodes, id, text)

  if nodes[id] is :repeat(count, _) {
    others = max(count.least - 1, 0)
    empty_run(nodes, part, others)
    run_grows(nodes, part, others, text, [])
    follows_run(nodes, id, others + 1, text)
  } else {
    follows_both(nodes, id, text, [])
    follows_both(nodes, id, [], text)
  }
}
