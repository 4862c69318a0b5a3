fn chosen(low: Symbol, high: Symbol) -> Symbol { one_of(Range { low, high }).start()[0] }

test "the character that stands for a range is easy to read" {
  expect chosen(0, 255) == 'a' and chosen('B', '^') == 'B' and chosen('!', '9') == '0'
  expect chosen(0, '/') == '!' and chosen(0, ' ') == ' ' and chosen(0x80, 0xff) == 0x80
}

test "a long example keeps its exact size and its start" {
  pair = single('a', 0).followed_by(single('b', 0))
  long = pair.repeated(1_000_000_007)
  expect long.size == 2_000_000_014 and long.start().size == max_shown
  expect long.start()[..3] == ['a', 'b', 'a'] and pair.repeated(3).start().size == 6
}

test "a size stops at huge" {
  expect single('a', 3).repeated(Int.max_value()).size == huge
  expect empty().repeated(Int.max_value()).size == 0
}

test "the start is kept however a long example was put together" {
  is_built_from_the_end = each(false, true)
  var whole = empty()
  for at in 0..100_000 {
    whole = if is_built_from_the_end {
      empty().followed_by(single(99_999 - at, 0)).followed_by(whole)
    } else {
      whole.followed_by(single(at, 0)).followed_by(empty())
    }
  }

  expect whole.size == 100_000 and whole.start() == List.filled_by(max_shown, at => at)
}

// A large draft has millions of joins. Copying their characters once took gigabytes.
test "a join keeps its parts as they are" {
  (start, end) = (single('a', 0).repeated(600), single('b', 0).repeated(600))
  expect start.followed_by(end).shown == :joined(Frozen.of((start.shown, end.shown)))
}
