import ./draft
import ./fixtures { catalog_of }
import ./onscreen { example, fact, problems }

fn parsed(body: Str) -> Expression { parse(draft.definitions("rule = {body}")[0]) }

fn problem_in(body: Str) -> Text {
  _ = parsed(body) catch e { return "{e.line}: {e.message}" }
  "none"
}

test "a repeat binds tighter than a sequence, and a sequence than a choice" {
  any_number = Count { least: 0, most: none }
  expect parsed("a *b / c")
    == :choice([:sequence([:name("a"), :repeat(any_number, :name("b"))]), :name("c")])
}

test "each kind of count" {
  expect parsed("2*5a") == :repeat(Count { least: 2, most: 5 }, :name("a"))
  expect parsed("2*a") == :repeat(Count { least: 2, most: none }, :name("a"))
  expect parsed("*5a") == :repeat(Count { least: 0, most: 5 }, :name("a"))
  expect parsed("3a") == :repeat(Count { least: 3, most: 3 }, :name("a"))
  expect parsed("[a]") == :repeat(Count { least: 0, most: 1 }, :name("a"))
  expect parsed("1#a") == :list(Count { least: 1, most: none }, :name("a"))
}

test "each kind of literal" {
  expect parsed(`"a;b"`) == :string("a;b", :any_case)
  expect parsed(`%i"\"`) == :string(`\`, :any_case)
  expect parsed(`%s""`) == :string("", :exact_case)
  expect parsed("%x0d.0A") == :values([13, 10]) and parsed("%D13.10") == :values([13, 10])
  expect parsed("%b110000-111001") == :range(48, 57)
  expect parsed("<see \"a\";\n      or b>") == :prose(`see "a"; or b`)
}

test "comments and line breaks are only spaces" {
  expect parsed("a ; or \"b\n   / c ; d").notation() == "a / c"
  expect parse(draft.definitions("rule ; x = y\n  =/ a")[0]) == :name("a")
}

test "what's parsed is written back the same" {
  body = each(
    `a ( b / c ) [ d e ] / ( f / g )`,
    `*( a b ) 2*c *3d 4e 0<prose> 1*( 2f )`,
    `#a 1#( b / c ) 2#2d ( a b )`,
    `%s"GET" "get" %x0D.0A %x80-10FFFF`,
  )
  expect parsed(body).notation() == body
}

test "a mistake is reported with its line" {
  expect problem_in("a\n  ; note\n  b | c")
    == "3: ABNF separates alternatives with /, and not with |"
  expect problem_in("") == "1: expected a name, a string or a value, but the rule ends"
  expect problem_in("a, b") == "1: expected a name, a string or a value, but found ','"
  expect problem_in("a_b") == "1: ABNF joins the words of a name with -, and not with _"
  expect problem_in("( a\n  ]") == "2: expected ), but found ']'"
  expect problem_in("a )") == "1: expected the end of the rule, but found ')'"
  expect problem_in("\"a\n  b") == "1: a string has no closing quote"
  expect problem_in("\"é\"").contains("printable ASCII")
  expect problem_in("<a\n  b") == "1: prose has no closing >"
  expect problem_in("%x39-30") == "1: a range ends below its start"
  expect problem_in("%d1F") == "1: 1F isn't a number in base 10"
  expect problem_in("%x30-") == "1: expected a number, but the rule ends"
  expect problem_in("3*2a") == "1: a repeat can't be at least 3 and at most 2"
}

test "a misplaced star or number makes its rule unreadable" {
  found = catalog_of("""
    stmt = ALPHA DIGIT* ";"
    code = "E" 404 "!"
    list = 1# ALPHA
    wrap = 1*
        DIGIT
    good = 1*DIGIT *( "," 2ALPHA ) 1#"x"
    """)
  expect problems(found) == ["stmt 1", "code 2", "list 3", "wrap 4"]
  expect example(found, "good") == `"0x"`
  for name in ["stmt", "code", "list", "wrap"] {
    expect example(found, name) == ""
    expect fact(found, name, "Problem").contains("must come straight before what it repeats")
  }
}

test "a repeat with nothing to repeat, or with a blank inside it, is misplaced too" {
  body = each("a*", "a* ; b\n  ; c", "a*\n  / b", "1 *a", "1* 2a", "1*\u{a0}a", "2;\n  a")
  expect problem_in(body) == "1: a repeat must come straight before what it repeats"
}

test "a misplaced repeat is reported after another mistake, or on a line that isn't indented" {
  expect problems(catalog_of("a = b | c\n  1* d 2 e\n  3 f")) == ["a 1", "a 2", "a 3"]
  expect problems(catalog_of("a = 1*\nb")) == ["a 1", "a 2"]
  expect fact(catalog_of("a = b\n1* c"), "a", "Problem").contains("line 2: a repeat must")
}

test "a mistake is reported before a line that isn't indented, but after one only a repeat is" {
  found = catalog_of("""
    a = "x"
    "y"
      | 2 "z"
    b = "x" |
    "y"
    """)
  expect found.grammar.rules.map(rule => rule.is_unreadable) == [true, true]
  expect fact(found, "a", "Problem").split_text("; ").list() == [
    "line 2: this line isn't indented further than its rule",
    "line 3: a repeat must come straight before what it repeats",
  ]
  expect fact(found, "b", "Problem").split_text("; ").list() == [
    "line 4: ABNF separates alternatives with /, and not with |",
    "line 5: this line isn't indented further than its rule",
  ]
}

test "what's too large is reported" {
  expect problem_in("%xFFFFFFFF 9223372036854775807a") == "none"
  expect problem_in("%x100000000") == "1: the value 100000000 doesn't fit in 32 bits"
  expect problem_in("9223372036854775808a") == "1: the count 9223372036854775808 is too large"
  expect problem_in("(".repeat(5000)) == "1: brackets are nested too deeply"
}

const pieces: List<Text> = [
  "a", " ", "/", "(", ")", "[", "]", "*", "#", "2", "\"", "%x", "%s", "41", "-", ".", "<", ">", ";",
  "\n ", "é",
]

test "any text is either refused or means what its notation does" (picks: List<u8>) {
  body = parsed(picks.map(pick => pieces[pick % pieces.size]).join("")) catch _ { return }
  expect parsed(body.notation()) == body
}
