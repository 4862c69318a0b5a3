import ./expression { Count }
import ./fixtures { only }
import ./network { Network }

fn first_of(take nodes: List<Node>) -> List<(Int, Int)> {
  characters(shortest.solve(Network { nodes }), 0).map(range => (range.low, range.high))
}

test "what comes after a part counts only if that part can be empty" {
  expect first_of([:both(1, 2), only('a'), only('x')]) == [('a', 'a')]
  expect first_of([:both(3, 2), only('a'), only('x'), :either(1, 4), :empty])
    == [('a', 'a'), ('x', 'x')]
}

test "a start that can never be finished doesn't count" {
  expect first_of([:either(1, 2), only('a'), :both(3, 2), only('x')]) == [('a', 'a')]
}

test "nor does what's repeated no times" {
  expect first_of([:repeat(Count { least: 0, most: 0 }, 1), only('a')]).is_empty()
}

test "ranges come out in order, and those that touch are joined" (bounds: List<(u8, u8)>) {
  ranges = merged(bounds.map(((a, b)) => Range { low: min(a, b), high: max(a, b) }))
  for at in 1..ranges.size { expect ranges[at - 1].high + 1 < ranges[at].low }
}
