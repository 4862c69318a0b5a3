import ./expression { Count }
import ./network { Range }

fn only(char: Char) -> Node { :one_of(Range { low: Int(char), high: Int(char) }) }

// Returns each node's example, or a dash for none.
fn examples_of(take nodes: List<Node>) -> List<Text> {
  solve(Network { nodes }).examples.map(found => {
    example = found else return "-"
    example.start().map(symbol => "{Char(u8(symbol))}").join("")
  })
}

test "a recursive node takes its way out" {
  expect examples_of([:either(1, 3), :both(2, 0), only('a'), :both(2, 2)])
    == ["aa", "aaa", "a", "aa"]
}

test "a node that always needs itself has no example, unless it's left out" {
  never_or_more = Count { least: 0, most: none }
  expect examples_of([:both(1, 0), only('a'), :named(0), :repeat(never_or_more, 0), :named(4)])
    == ["-", "a", "-", "", "-"]
}

test "of two examples of one size, the easier to read is chosen, and otherwise the first" {
  expect examples_of([only('!'), only('a'), only('b'), :either(0, 1), :either(2, 1)])[3..]
    == ["a", "b"]
}

test "a shorter example beats one that's easier to read" {
  expect examples_of([only('!'), only('a'), :both(1, 1), :either(2, 0)])[3] == "!"
}
