import ./expression { Count, optional }
import ./fixtures { only }
import ./network { Range }

fn spelled(found: Example?) -> Text {
  example = found else return "-"
  example.start().map(symbol => "{Char(u8(symbol))}").join("")
}

// These return each node's example, or a dash for none.
fn examples_of(take nodes: List<Node>) -> List<Text> {
  solved = solve(Network { nodes })
  List.filled_by(solved.net.nodes.size, id => spelled(solved.example(id)))
}

fn nonempty_of(take nodes: List<Node>) -> List<Text> {
  solve(Network { nodes }).nonempty.map(found => spelled(found))
}

test "a recursive node takes its way out" {
  expect examples_of([:either(1, 3), :both(2, 0), only('a'), :both(2, 2)])
    == ["aa", "aaa", "a", "aa"]
}

test "a node that always needs itself has no example, unless it's left out" {
  never_or_more = Count { least: 0, most: none }
  expect examples_of([:both(1, 0), only('a'), :named(0), :repeat(never_or_more, 0), :named(4)])
    == ["-", "a", "-", "", "-"]
}

test "of two examples of one size, the easier to read is chosen, and otherwise the first" {
  expect examples_of([only('!'), only('a'), only('b'), :either(0, 1), :either(2, 1)])[3..]
    == ["a", "b"]
}

test "a shorter example beats one that's easier to read" {
  expect examples_of([only('!'), only('a'), :both(1, 1), :either(2, 0)])[3] == "!"
}

test "a sequence that isn't empty leaves out all the parts that it can" {
  parts: List<Node> = [only('a'), :both(0, 0), :repeat(optional, 0), :repeat(optional, 1)]
  expect nonempty_of(parts + [:both(2, 3), :both(3, 2), :both(2, 1), :both(1, 2)])
    == ["a", "aa", "a", "aa", "a", "a", "aa", "aa"]
}

test "a repeat that isn't empty needs only one item that isn't, if the others can be" {
  (thrice, no_times) = (Count { least: 3, most: 3 }, Count { least: 0, most: 0 })
  repeats: List<Node> = [:repeat(thrice, 0), :repeat(thrice, 1), :repeat(no_times, 0)]
  expect nonempty_of([only('a'), :repeat(optional, 0)] + repeats)[2..] == ["aaa", "a", "-"]
}

test "a node may allow only the empty text, even if it's recursive" {
  nodes: List<Node> = [:empty, :either(0, 2), :both(1, 1), :repeat(optional, 4), :named(4)]
  expect examples_of(nodes) == ["", "", "", "", "-"]
  expect nonempty_of(nodes) == ["-", "-", "-", "-", "-"]
}

test "a symbol that may be left out is needed only once" {
  nodes: List<Node> = [:at_most_one_of(Range { low: 'a', high: 'a' }), :both(0, 0)]
  expect examples_of(nodes) == ["", ""] and nonempty_of(nodes) == ["a", "a"]
}
