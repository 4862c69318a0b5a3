// Parses ABNF, as RFC 5234 defines it, with the %s and %i of RFC 7405 and the lists of RFC 9110.
import scan { Scanner }
import ./definition { Definition }
import ./expression { Case, Count, Expression, Value, optional }
import ./syntax { name_bytes }
import ./tokens

pub data SyntaxError { line: Int, message: Text }

pub data Unreadable { errors: List<SyntaxError> }

const loose_repeat = "a repeat must come straight before what it repeats"

const digits = ascii_set("0123456789")
const letters_and_digits = ascii_set_where(byte => byte.is_letter() or byte.is_digit())

// Returns the definition's right side.
pub fn body_of(definition: Definition) -> Expression {
  body = parse(definition) catch e {
    // The parser stops at a misplaced repeat too, and a line can have several, so a set keeps each
    // line's from being reported twice.
    errors = Set.of(first_errors(definition, e) + misplaced_repeats(definition))
    fail Unreadable { errors: errors.keys() }
  }

  if indent_error(definition) is some(error) { fail Unreadable { errors: [error] } }
  body
}

// What the parser stopped at is reported only if it comes before any line that isn't indented.
fn first_errors(definition: Definition, parse_error: SyntaxError) -> List<SyntaxError> {
  unindented = indent_error(definition) else return [parse_error]
  if parse_error.line < unindented.line { [parse_error, unindented] } else { [unindented] }
}

fn indent_error(definition: Definition) -> SyntaxError? {
  line = try definition.unindented_line
  SyntaxError { line, message: "this line isn't indented further than its rule" }
}

// These are found without parsing, since each is reported whatever mistake comes before it.
fn misplaced_repeats(definition: Definition) -> List<SyntaxError> {
  tokens.of(definition).filter_map(token => {
    :loose_repeat(line) = token else return none
    SyntaxError { line, message: loose_repeat }
  })
}

// Fails at the first mistake.
fn parse(definition: Definition) -> Expression {
  source = definition.source()
  var input = scan.new(source, scan.Comments { line: ";" })
  parse_definition(edit input) catch e {
    problem = match e {
      scan.ParseError(error) => error
      TooDeep(_) => input.error("brackets are nested too deeply")
    }

    fail SyntaxError { line: definition.lines[problem.line - 1].number, message: problem.message }
  }
}

fn parse_definition(edit input: Scanner) -> Expression {
  _ = input.eat_word(name_bytes)
  if not input.eat_token("=") { fail unexpected(input, "=") }
  _ = input.eat("/")
  body = parse_choice(edit input)
  if input.skip_to_token() is not none { fail unexpected(input, "the end of the rule") }
  body
}

fn parse_choice(edit input: Scanner) -> Expression {
  max_depth 100  // Everything that walks an expression is recursive, and has to fit on the stack.

  var parts: List<Expression> = [parse_sequence(edit input)]
  while input.eat_token("/") { parts.push(parse_sequence(edit input)) }
  if parts.size == 1 { parts.remove(0) } else { :choice(parts) }
}

fn parse_sequence(edit input: Scanner) -> Expression {
  var parts: List<Expression> = [parse_repeat(edit input)]
  while input.skip_to_token() is some(next) and next is not '/' | ')' | ']' {
    parts.push(parse_repeat(edit input))
  }

  if parts.size == 1 { parts.remove(0) } else { :sequence(parts) }
}

fn parse_repeat(edit input: Scanner) -> Expression {
  _ = input.skip_to_token()
  least = parse_count(edit input)
  is_list = input.eat("#")
  if not is_list and not input.eat("*") {
    exactly = least else return parse_element(edit input)
    return :repeat(Count { least: exactly, most: exactly }, parse_repeated(edit input))
  }

  count = count_between(input, least else 0, parse_count(edit input))
  item = parse_repeated(edit input)
  if is_list { :list(count, item) } else { :repeat(count, item) }
}

fn parse_repeated(edit input: Scanner) -> Expression {
  if tokens.is_at_separator(input) { fail input.error(loose_repeat) }
  parse_element(edit input)
}

fn parse_count(edit input: Scanner) -> Int? {
  written = input.eat_while(digits)
  if written.is_empty() { return none }
  count = written.to_int() else fail input.error("the count {written} is too large")
  count
}

fn count_between(input: Scanner, least: Int, most: Int?) -> Count {
  if most is some(limit) and limit < least {
    fail input.error("a repeat can't be at least {least} and at most {limit}")
  }

  Count { least, most }
}

fn parse_element(edit input: Scanner) -> Expression {
  if input.peek_byte() is some(next) and next.is_letter() {
    return :name(input.eat_while(name_bytes))
  }

  if input.eat("(") { return parse_until(edit input, ")") }
  if input.eat("[") { return :repeat(optional, parse_until(edit input, "]")) }
  if input.eat("\"") { return parse_string(edit input, :any_case) }
  if input.eat("<") { return parse_prose(edit input) }
  if not input.eat("%") { fail unexpected(input, "a name, a string or a value") }

  if input.eat("s\"") or input.eat("S\"") { return parse_string(edit input, :exact_case) }
  if input.eat("i\"") or input.eat("I\"") { return parse_string(edit input, :any_case) }
  if input.eat("x") or input.eat("X") { return parse_values(edit input, 16) }
  if input.eat("d") or input.eat("D") { return parse_values(edit input, 10) }
  if input.eat("b") or input.eat("B") { return parse_values(edit input, 2) }
  fail unexpected(input, "x, d, b, s\" or i\" after %")
}

fn parse_until(edit input: Scanner, closer: Str) -> Expression {
  inside = parse_choice(edit input)
  if not input.eat_token(closer) { fail unexpected(input, closer) }
  inside
}

fn parse_string(edit input: Scanner, case: Case) -> Expression {
  text = input.eat_chars_while(char => char is ' '..='~' and char != '"')
  if input.eat("\"") { return :string(text, case) }
  if input.peek() is none | some('\n') { fail input.error("a string has no closing quote") }
  fail input.error("a string can only hold printable ASCII, so write other characters with %x")
}

// Drafts often wrap prose over several lines, though ABNF doesn't allow that.
fn parse_prose(edit input: Scanner) -> Expression {
  start = input.offset()
  text = input.eat_until('>')
  if not input.eat(">") { fail input.error_at(start, "prose has no closing >") }
  :prose(text.words().list().join(" "))
}

fn parse_values(edit input: Scanner, radix: Int) -> Expression {
  first = parse_value(edit input, radix)
  if input.eat("-") {
    last = parse_value(edit input, radix)
    if last < first { fail input.error("a range ends below its start") }
    return :range(first, last)
  }

  var values: List<Value> = [first]
  while input.eat(".") { values.push(parse_value(edit input, radix)) }
  :values(values)
}

fn parse_value(edit input: Scanner, radix: Int) -> Value {
  written = input.eat_while(letters_and_digits)
  if written.is_empty() { fail unexpected(input, "a number") }
  if not written.chars.all(digit => digit.to_digit(radix) is not none) {
    fail input.error("{written} isn't a number in base {radix}")
  }

  if written.parse_digits(radix) is some(number) and u32.of(number) is some(value) { return value }
  fail input.error("the value {written} doesn't fit in 32 bits")
}

fn unexpected(input: Scanner, expected: Str) -> scan.ParseError {
  input.error(match input.peek() {
    none => "expected {expected}, but the rule ends"
    some('|') => "ABNF separates alternatives with /, and not with |"
    some('_') => "ABNF joins the words of a name with -, and not with _"
    some('\u{a0}') => "expected {expected}, but found a no-break space"
    some(found) => "expected {expected}, but found '{found}'"
  })
}
