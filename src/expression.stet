// The right side of a rule, as a tree.

// A character's number. ABNF has no character set of its own, so it needn't be one of Unicode's.
pub type Value = u32

// How many times something is repeated. There may be no most.
pub data Count { least: Int, most: Int? } where least >= 0 and (most else least) >= least

pub const optional = Count { least: 0, most: 1 }

pub type Case = any_case | exact_case

pub type Expression =
  | string(Text, Case)   // "GET" or %s"GET"
  | values(List<Value>)  // %x0D.0A
  | range(Value, Value)  // %x30-39
  | name(Text)           // another rule
  | prose(Text)          // <described in words>
  | sequence(List<Expression>)
  | choice(List<Expression>)
  | repeat(Count, Expression)  // 1*4item, or [ item ]
  | list(Count, Expression)    // 1#item, HTTP's list with commas

// Returns the parts of a choice, or else just the expression.
pub fn Expression.alternatives(take self) -> List<Expression> {
  match take self {
    :choice(parts) => parts
    other => [other]
  }
}

// Calls `visit` on the expression and on all that's inside it, in the order that they're written.
pub fn Expression.walk(self, visit: fn(Expression)) {
  visit(self)
  match self {
    :sequence(parts) | :choice(parts) => for part in parts { part.walk(visit) }
    :repeat(_, item) | :list(_, item) => item.walk(visit)
    :string(_, _) | :values(_) | :range(_, _) | :name(_) | :prose(_) => {}
  }
}

// Returns each name in the expressions, in the order that they're written.
pub fn names_in(expressions: [Expression]) -> List<Text> {
  var names = List<Text>()
  for each in expressions {
    each.walk(part => if part is :name(name) { names.push(name) })
  }

  names
}

// Replaces each name in the expression.
pub fn Expression.rename(edit self, new_name: fn(Str) -> Text) {
  match edit self {
    :name(name) => name = new_name(name)
    :sequence(parts) | :choice(parts) => for edit part in parts { part.rename(new_name) }
    :repeat(_, item) | :list(_, item) => item.rename(new_name)
    :string(_, _) | :values(_) | :range(_, _) | :prose(_) => {}
  }
}

// If the draft defines its own `cr`, the core rule's full name is `:CR`, which no document can
// write.
pub fn shadowed(core_name: Str) -> Text { ":{core_name}" }

// A core rule is shown by its plain name, even if it's shadowed.
pub fn shown(full_name: Str) -> Str { full_name.trim_prefix(":") }

// Writes the expression in ABNF.
pub fn Expression.notation(self) -> Text {
  match self {
    :string(text, :any_case) => "\"{text}\""
    :string(text, :exact_case) => "%s\"{text}\""
    :values(values) => "%x{values.map(value => hex(value)).join(".")}"
    :range(low, high) => "%x{hex(low)}-{hex(high)}"
    :name(name) => shown(name)
    :prose(text) => "<{text}>"
    :choice(parts) => parts.map(part => part.grouped_if(part is :choice(_))).join(" / ")
    :sequence(parts) => {
      parts.map(part => part.grouped_if(part is :choice(_) | :sequence(_))).join(" ")
    }
    :repeat(count, item) if count == optional => "[ {item.notation()} ]"
    :repeat(count, item) if count.most == count.least => "{count.least}{item.as_item()}"
    :repeat(count, item) => "{count.notation("*")}{item.as_item()}"
    :list(count, item) => "{count.notation("#")}{item.as_item()}"
  }
}

fn Expression.as_item(self) -> Text {
  @grouped_if(self is :choice(_) | :sequence(_) | :repeat(_, _) | :list(_, _))
}

fn Expression.grouped_if(self, is_grouped: Bool) -> Text {
  if is_grouped { "( {@notation()} )" } else { @notation() }
}

fn Count.notation(self, operator: Str) -> Text {
  least = if @least > 0 { "{@least}" } else { "" }
  if @most is some(most) { "{least}{operator}{most}" } else { "{least}{operator}" }
}

pub fn hex(value: Value) -> Text { Int(value).hex(2).upper_ascii() }
