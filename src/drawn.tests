// Draws right sides of rules at random, and writes them in ABNF without the program's help.
import random { Rng }
import ./expression { Count, Expression }

pub fn pick<T: Copy>(edit rng: Rng, items: [T]) -> T { items[rng.below(items.size)] }

pub fn body(edit rng: Rng, leaves: [Expression], depth: Int) -> Expression {
  least = rng.below(3)
  count = Count { least, most: if rng.below(2) == 0 { none } else { least + rng.below(3) } }
  size = 2 + rng.below(2)
  match rng.below(if depth == 0 { 4 } else { 14 }) {
    0..=3 => pick(edit rng, leaves)
    4..=7 => :sequence(List.filled_by(size, _ => body(edit rng, leaves, depth - 1)))
    8..=9 => :choice(List.filled_by(size, _ => body(edit rng, leaves, depth - 1)))
    10 => :repeat(Count { least: 0, most: 1 }, body(edit rng, leaves, depth - 1))
    11..=12 => :repeat(count, body(edit rng, leaves, depth - 1))
    else => :list(count, body(edit rng, leaves, depth - 1))
  }
}

// Returns the expression and all that's inside it, in the order that they're written.
pub fn all_in(whole: Expression) -> List<Expression> {
  inside: List<Expression> = match whole {
    :sequence(parts) | :choice(parts) => parts.flat_map(part => all_in(part))
    :repeat(_, item) | :list(_, item) => all_in(item)
    else => []
  }

  [whole] + inside
}

pub fn alternatives_of(whole: Expression) -> List<Expression> {
  if whole is :choice(parts) { parts } else { [whole] }
}

// Writes the expression in one of the ways that ABNF allows. A line can end between any two tokens.
pub fn tokens(edit rng: Rng, whole: Expression) -> List<Text> {
  (base, radix) = pick(edit rng, [("x", 16), ("d", 10), ("b", 2), ("X", 16)])
  match whole {
    :string(text, :any_case) => ["{pick(edit rng, ["", "", "%i"])}\"{text}\""]
    :string(text, :exact_case) => ["%s\"{text}\""]
    :values(values) => ["%{base}{values.map(value => Int(value).to_radix(radix, 1)).join(".")}"]
    :range(low, high) => ["%{base}{Int(low).to_radix(radix, 1)}-{Int(high).to_radix(radix, 1)}"]
    :name(name) => [name]
    :prose(text) => ["<{text}>"]
    :sequence(parts) => {
      parts.flat_map(part => grouped(edit rng, part, part is :sequence(_) | :choice(_)))
    }
    :choice(parts) => {
      parts.flat_map(part => ["/"] + grouped(edit rng, part, part is :choice(_))).split_off(1)
    }
    :repeat(count, item) if count == Count { least: 0, most: 1 } and rng.below(4) > 0 => {
      ["["] + tokens(edit rng, item) + ["]"]
    }
    :repeat(count, item) => counted(edit rng, count, "*", item)
    :list(count, item) => counted(edit rng, count, "#", item)
  }
}

fn grouped(edit rng: Rng, part: Expression, is_needed: Bool) -> List<Text> {
  inside = tokens(edit rng, part)
  if is_needed or rng.below(10) == 0 { ["("] + inside + [")"] } else { inside }
}

fn counted(edit rng: Rng, count: Count, operator: Str, item: Expression) -> List<Text> {
  least = if count.least == 0 and rng.below(2) == 0 { "" } else { "{count.least}" }
  prefix = if operator == "*" and count.most == count.least and rng.below(2) == 0 {
    "{count.least}"
  } else {
    "{least}{operator}{count.most.map(most => "{most}") else ""}"
  }

  var written = grouped(edit rng, item, all_in(item).size > 1)
  written[0] = prefix + written[0]
  written
}
