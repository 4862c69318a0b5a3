// Lays out drawn rules as a draft might, in the ways that NOTES.md allows, and expects to read the
// same rules back.
import random
import ./catalog { Catalog }
import ./drawn { pick }
import ./expression { Expression }
import ./fixtures { catalog_of }
import ./layout/formats { Format }
import ./layout/writer { Writer, Written, comments, leaves, names }
import ./onscreen { listed, page_text }

// The languages of code that's read, and whether each marks it as ABNF.
const read_languages: List<(Text, Bool)> = [
  ("abnf", true),
  ("ABNF", true),
  ("Abnf9110", true),
  ("", false),
  ("text", false),
  ("bnf", false),
  ("x-abnf", false),
]

fn without_spaces(text: Str) -> Text { text.words().list().join("") }

fn check_rules(found: Catalog, written: [Written]) {
  defined = found.grammar.rules.filter(rule => not rule.definitions().is_empty())
  expect defined.map(rule => rule.name) == Set.of(written.map(each => each.name)).keys()
  for rule in defined {
    own = written.filter(each => each.name == rule.name)
    var expected = List<Expression>()
    for each in own.filter(each => each.mistake_line is none) {
      expected += drawn.alternatives_of(each.body).filter(form => not expected.has(form))
    }

    expect rule.problems.map(problem => problem.line) == own.filter_map(each => each.mistake_line)
    expect rule.is_incomplete() == not rule.problems.is_empty()
    expect rule.alternatives == expected
    expect rule.definitions().map(each => each.lines[0].number) == own.map(each => each.line)
  }
}

test "rules among prose, comments and page breaks are read back, in every format" (seed: u64) {
  for format in Format.all {
    var writer = Writer { rng: random.new(seed) }
    found = catalog_of(formats.draft(edit writer, format))
    check_rules(found, writer.written)
  }
}

test "a broken rule is reported with its line, and the others can still be browsed" (seed: u64) {
  set_time_limit(120s)
  var rng = random.new(seed)
  (format, broken) = (pick(edit rng, Format.all), rng.below(3))
  var writer = Writer { rng, broken }
  found = catalog_of(formats.draft(edit writer, format))
  check_rules(found, writer.written)

  Written { name, mistake_line: some(line), .. } = writer.written[broken] else panic("it's broken")
  expect listed(found, :problems) == name
  for id, rule in found.grammar.rules {
    page = page_text(found, id, 80)
    expect page.contains("Problem           line {line}: ") == (rule.name == name)

    // The draft's own words are all there, however their lines were indented or are wrapped.
    source = rule.definitions().flat_map(each => each.lines).map(each => "{each.number}{each.text}")
    expect without_spaces(page).ends_with(without_spaces(source.join("")))
  }
}

test "however a rule's lines are indented, it's read whole or reported" (seed: u64) {
  var rng = random.new(seed)
  body = drawn.body(edit rng, leaves, 3)
  var lines: List<Text> = ["   top ="], first_unindented: Int? = none
  for token in drawn.tokens(edit rng, body) {
    if rng.below(4) == 0 {
      if rng.below(3) == 0 { lines[lines.size - 1].add(" {pick(edit rng, comments)}") }
      indent = rng.below(7)
      lines.push(" ".repeat(indent) + token)
      if indent <= 3 and token is not "/" | ")" | "]" {
        first_unindented = first_unindented else lines.size
      }
    } else {
      lines[lines.size - 1].add(" {token}")
    }
  }

  grammar = catalog_of((lines + names.map(name => "   {name} = \"x\"")).join("\n")).grammar
  top = grammar.rules[0]
  expect top.definitions()[0].lines.map(line => line.text) == lines
  expect top.uses.map(id => grammar.rules[id].name).sorted()
    == names.filter(name => drawn.all_in(body).has(:name(name))).sorted()
  if first_unindented is some(line) {
    expect top.problems is [problem]
      and problem.line == line
      and problem.message.contains("isn't indented")
    expect top.is_unreadable and top.alternatives.is_empty()
  } else {
    expect top.problems.is_empty() and top.alternatives == drawn.alternatives_of(body)
  }
}

test "just the repeats that don't touch their items are reported, each with its line" (seed: u64) {
  var writer = Writer { rng: random.new(seed) }, apart = Set<Int>()
  body = drawn.body(edit writer.rng, leaves, 3)
  var tokens = drawn.tokens(edit writer.rng, body)
  has_other_mistake = writer.one_in(3)
  if has_other_mistake { _ = writer.add_bad_token(edit tokens) }

  writer.add_line(0, "top = a")
  for token in tokens {
    writer.separate()
    repeat = token[..token.skip(0, ascii_set("0123456789*#"))]
    writer.add(repeat)
    if not repeat.is_empty() and writer.one_in(2) {
      apart.add(writer.lines.size)
      writer.separate()
    }

    writer.add(token[repeat.size..])
  }

  top = catalog_of(writer.lines.join("\n")).grammar.rules[0]
  reported = top.problems.filter(problem => problem.message.contains("straight before"))
  expect reported.map(problem => problem.line) == apart.keys()
  expect top.is_unreadable == (has_other_mistake or not apart.is_empty())
}

test "front matter changes no rule, in any format" (seed: u64) {
  var writer = Writer { rng: random.new(seed) }
  formats.add_front_matter(edit writer)
  start: Text = pick(edit writer.rng, ["", "\u{feff}"])
  format = pick(edit writer.rng, Format.all)
  check_rules(catalog_of(start + formats.draft(edit writer, format)), writer.written)
}

test "a line after a blank one joins its rule just if the code is marked as ABNF" (seed: u64) {
  var writer = Writer { rng: random.new(seed) }, expected = List<Text>()
  format = pick(edit writer.rng, [Format.markdown, :xml])
  if format is :xml { writer.add_line(0, "<rfc>") }
  for at in 0..6 {
    (language, is_marked) = pick(edit writer.rng, read_languages)
    fence = pick(edit writer.rng, ["```", "~~~~"])
    (opening, closing) = match format {
      :xml => ("<artwork type='{language}'><![CDATA[", "]]></artwork>")
      _ if language.is_empty() and writer.one_in(2) => ("", "")
      else => (fence + language, fence)
    }

    indent = writer.rng.below(4)
    is_english = writer.one_in(4)
    writer.add_line(0, opening)
    writer.add_line(indent, "rule-{at} = a")
    writer.blank_lines()
    writer.add_line(indent + 1 + writer.rng.below(6), if is_english { "That is all." } else { "b" })
    writer.add_line(0, closing)
    expected.push(if is_marked and not is_english { "a b" } else { "a" })
  }

  rules = catalog_of(writer.lines.join("\n")).grammar.rules
  expect rules.flat_map(rule => rule.alternatives).map(each => each.notation()) == expected
}

test "code in another language changes no rule, even straight between two" (seed: u64) {
  var writer = Writer { rng: random.new(seed) }
  is_xml = writer.one_in(4)
  if is_xml { writer.lines.push("<rfc>") }
  for _ in 0..3 {
    if is_xml {
      formats.add_xml_section(edit writer)
      language = pick(edit writer.rng, formats.other_languages)
      writer.add("<sourcecode type='{language}'>a = 1</sourcecode>")
    } else {
      writer.rules(pick(edit writer.rng, [0, 3]))
      formats.add_other_code(edit writer)
    }
  }

  check_rules(catalog_of(writer.lines.join("\n")), writer.written)
}
