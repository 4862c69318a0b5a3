// A text that may be far too long to hold. Thirty rules that each double the last are enough for
// that, so an example keeps its size and only its start.
import ./network { Range, Symbol, copies }

pub const max_shown = 1000

// A size of `huge` means that many characters or more.
pub const huge = 1_000_000_000_000_000_000

pub type Amount = Int where 0 <= it <= huge

// A text as a tree that shares its parts, so that joining two texts copies neither.
type Rope = empty | symbol(Symbol) | joined(Frozen<(Rope, Rope)>)

spec fn text_of(rope: Rope) -> [Symbol] {
  match rope {
    :empty => []
    :symbol(symbol) => [symbol]
    :joined((first, second)) => text_of(first) + text_of(second)
  }
}

pub spec fn start_of(text: [Symbol]) -> [Symbol] { text[..min(text.size, max_shown)] }

pub type Example {
  pub readonly size: Amount,
  shown: Rope,
  // How hard it is to read, which decides between examples of the same size.
  pub readonly awkwardness: Amount,
  pub readonly whole: ProofOnly<List<Symbol>>,
}
  claim @size == min(@whole.size, huge)
  claim start_of(text_of(@shown)) == start_of(@whole)

pub fn Example.start(self) -> List<Symbol> {
  claim result == start_of(@whole)

  var symbols = List<Symbol>()
  @shown.add_to(edit symbols)
  symbols
}

fn Rope.add_to(self, edit symbols: List<Symbol>) {
  require symbols.size <= max_shown
  claim symbols == start_of(old symbols + text_of(self))

  if symbols.size == max_shown { return }
  match self {
    :empty => {}
    :symbol(symbol) => symbols.push(symbol)
    :joined((first, second)) => {
      first.add_to(edit symbols)
      second.add_to(edit symbols)
    }
  }
}

pub fn empty() -> Example {
  claim result.whole.size == 0

  Example { size: 0, shown: :empty, awkwardness: 0, whole: proof_only([]) }
}

// The kinds of character, from the easiest to read.
const legible = [
  Range { low: 'a', high: 'z' },
  Range { low: 'A', high: 'Z' },
  Range { low: '0', high: '9' },
  Range { low: '!', high: '~' },
  Range { low: ' ', high: ' ' },
]

// Returns the character in the range that's easiest to read.
pub fn one_of(range: Range) -> Example {
  claim result.whole.size == 1 and range.low <= result.whole[0] <= range.high

  for rank, kind in legible {
    symbol = max(kind.low, range.low)

    // Letters and digits all count the same, so that a string keeps the case it was written in.
    if symbol <= min(kind.high, range.high) { return single(symbol, max(rank - 2, 0)) }
  }

  single(range.low, legible.size - 2)
}

fn single(symbol: Symbol, awkwardness: Amount) -> Example {
  Example { size: 1, shown: :symbol(symbol), awkwardness, whole: proof_only([symbol]) }
}

pub fn Example.followed_by(self, next: Example) -> Example {
  claim result.whole == @whole + next.whole

  // No join has an empty side or a full first side, which keeps `start` within the stack.
  shown: Rope = if @size == 0 {
    next.shown
  } else if next.size == 0 or @size >= max_shown {
    @shown
  } else {
    :joined(Frozen.of((@shown, next.shown)))
  }

  Example {
    size: min(@size + next.size, huge),
    shown,
    awkwardness: min(@awkwardness + next.awkwardness, huge),
    whole: proof_only(@whole + next.whole),
  }
}

// This goes by doubling, since a count can be in the billions.
pub fn Example.repeated(self, count: Int) -> Example {
  require count >= 0
  claim result.whole == copies(@whole, count)
  claim result.size == min(count * @size, huge)

  if count == 0 { return empty() }
  half = @repeated(count / 2)
  twice = half.followed_by(half)
  proof copies_add(@whole, count / 2, count / 2)
  if count % 2 == 0 { twice } else { @followed_by(twice) }
}

proof fn copies_add(text: [Symbol], first: Int, second: Int) {
  require first >= 0 and second >= 0
  claim copies(text, first) + copies(text, second) == copies(text, first + second)

  if first > 0 { copies_add(text, first - 1, second) }
}

pub fn Example.cost(self) -> (Amount, Amount) { (@size, @awkwardness) }
