// Checks the links and the lists that are shown for drawn drafts against the names that were
// written.
import random { Rng }
import ./catalog { Catalog }
import ./drawn { pick }
import ./expression { Expression }
import ./fixtures { catalog_of }
import ./onscreen { listed_ids }
import ./page { Page }

// Returns the names that a page links to beside a label, which may take several rows.
fn linked(found: Catalog, page: Page, label: Str) -> List<Text> {
  start = page.rows.find_where(row => row.first()?.text.trim() == label) else return []
  var end = start + 1
  while page.rows[end].first() is some(lead) and lead.text.is_blank() { end += 1 }
  links = page.links.filter(link => start <= link.row < end)
  sorted_names(found, links.map(link => link.target))
}

fn name_of(found: Catalog, id: Size) -> Text { found.grammar.rules[id].name.lower_ascii() }

fn sorted_names(found: Catalog, ids: [Size]) -> List<Text> {
  ids.map(id => name_of(found, id)).sorted()
}

// Returns a draft, the names that it defines, and each pair of a rule and a name that's in it.
fn random_draft(edit rng: Rng) -> (Text, Set<Text>, Set<(Text, Text)>) {
  // A few names get many users, and the last ones are never defined.
  size = 1 + rng.below(40)
  var leaves = List.filled_by(size + 2, at => Expression.name("r{at}"))
  leaves += List.filled_by(size, at => Expression.name("R{at % 2}"))
  leaves.extend([:string("r2", :any_case), :prose("r3")])

  var draft = "", defined = Set<Text>(), uses = Set<(Text, Text)>()
  for _ in 0..2 * size {
    name = "r{rng.below(size)}"
    operator = pick(edit rng, ["=", "=/"])
    body = drawn.body(edit rng, leaves, rng.below(4))
    draft.add("{name} {operator} {drawn.tokens(edit rng, body).join(" ")} ; r4\n")
    if operator == "=" { defined.add(name) }
    for part in drawn.all_in(body) {
      if part is :name(used) { uses.add((name, used.lower_ascii())) }
    }
  }

  (draft, defined, uses)
}

test "each page shows just the rule's links, in both directions" (seed: u64) {
  set_time_limit(120s)
  var rng = random.new(seed)
  (draft, defined, uses) = random_draft(edit rng)
  found = catalog_of(draft)
  var unused = List<Text>()
  for id in 0..found.grammar.rules.size {
    name = name_of(found, id)
    page = Page(found, id, 60)
    users = uses.filter_map(((user, used)) => if used == name { copy user } else { none })
    own = uses.filter_map(((user, used)) => if user == name { copy used } else { none })
    expect linked(found, page, "Used by") == users.sorted()
    expect linked(found, page, "Uses") == own.sorted()
    if users.all(user => user == name) { unused.push(name) }
  }

  names = Set.of(uses.map(pair => pair.1) + draft.lines().map(line => "{line.cut(' ').0}"))
  expect sorted_names(found, listed_ids(found, :undefined))
    == names.difference(defined).keys().sorted()
  expect sorted_names(found, listed_ids(found, :unused)) == unused.sorted()
}

test "an unreadable rule uses just the defined names that were written in it" (seed: u64) {
  // Each of these can also be seen in a literal, or in part of another name.
  names: List<Text> = ["s", "i", "a", "d", "x0d", "xd", "d13", "b1101", "my", "my_rule"]
  literals: List<Expression> = [
    :string("my <", :any_case),
    :string("a ;", :exact_case),
    :values([13, 10]),
    :range(13, 0xa0),
    :prose("a \"\n  i ; s"),
  ]

  var rng = random.new(seed)
  body = drawn.body(edit rng, literals + names.map(name => Expression.name(name)), 2)
  var tokens = drawn.tokens(edit rng, body)
  tokens.insert(rng.below(tokens.size + 1), pick(edit rng, ["|", ",", "| undefined"]))
  written = tokens.join(pick(edit rng, [" ", " ; my\n  "]))
  found = catalog_of("bad = {written}\n" + names.map(name => "{name} = \"x\"\n").join(""))
  used = names.filter(name => drawn.all_in(body).has(:name(name)))
  expect linked(found, Page(found, 0, 60), "Uses") == used.sorted()
}

test "a rule with thousands of links shows them all" {
  names = List.filled_by(2000, at => "r{at}")
  found = catalog_of("hub = {names.join(" ")}\n" + names.map(name => "{name} = hub\n").join(""))
  page = Page(found, 0, 80)
  expect linked(found, page, "Used by") == names.sorted()
  expect linked(found, page, "Uses") == names.sorted()
}
