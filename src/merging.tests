// Draws a draft and some cited documents that share a few names. A slow model merges them into one
// draft, as a reviewer would by hand, and the program has to find the same for both.
import random { Rng }
import ./catalog { Catalog }
import ./document
import ./drawn { pick }
import ./expression { Expression }
import ./fixtures { catalog_of, citing }
import ./listing { Tab }
import ./onscreen { fact, listed_ids }

// The documents. In the merged draft, P's `a` is `p-a`, and CR is `core-cr`.
type Place = core | draft | p | q | r

const cited: List<Place> = [:p, :q, :r]
const names: List<Text> = ["a", "b", "c", "d", "e", "cr", "crlf"]

type Name { place: Place, word: Text }

// If it imports a rule by prose, that prose is its body.
type Definition { name: Name, body: Expression, is_extension: Bool = false, imports: Name? = none }

type Model { definitions: List<Definition> }

fn Name.merged(self) -> Text { "{@place.name}-{@word}" }

fn core_rule(word: Str, body: Expression) -> Definition {
  Definition { name: Name { place: :core, word }, body }
}

fn core_import(edit rng: Rng, name: Name) -> Definition {
  words = pick(edit rng, ["{name.word}, see [RFC5234]", "Defined in RFC 5234"])
  Definition { name, body: :prose(words), imports: Name { ..name, place: :core } }
}

fn Definition.imports_core(self) -> Bool { @imports?.place == :core }

fn random_definition(edit rng: Rng, place: Place) -> Definition {
  name = Name { place, word: pick(edit rng, names) }
  if name.word.starts_with("cr") and rng.below(3) == 0 { return core_import(edit rng, name) }
  if rng.below(3) > 0 {
    // Its own letter tells a rule from the others that have its name.
    literal = Expression.values(List.filled(1 + rng.below(3), u32('a' + rng.below(26))))
    leaves = names.map(word => Expression.name(word)) + List.filled(6, literal)
    return Definition {
      name,
      body: drawn.body(edit rng, leaves, 1),
      is_extension: rng.below(3) == 0,
    }
  }

  target = Name {
    place: pick(edit rng, cited),
    word: pick(edit rng, [name.word, pick(edit rng, names)]),
  }

  number = Int(target.place)
  citation = pick(edit rng, ["[{target.place.name}]", "RFC {number}", "RFC{number}"])
  is_named = target.word != name.word or rng.below(2) == 0
  start = if is_named { "{target.word.upper_ascii()}, see" } else { "see" }
  Definition {
    name,
    body: :prose("{start} {citation}"),
    imports: if target != name { target } else { none },
  }
}

fn random_model(edit rng: Rng) -> Model {
  var definitions: List<Definition> = [
    core_rule("cr", :values([13])),
    core_rule("lf", :values([10])),
    core_rule("crlf", :sequence([:name("cr"), :name("lf")])),
  ]

  for place in [Place.draft] + cited {
    for _ in 0..=rng.below(5) { definitions.push(random_definition(edit rng, place)) }
  }

  Model { definitions }
}

fn Model.has_equals(self, name: Name) -> Bool {
  @definitions.any(each => each.name == name and not each.is_extension)
}

// To import a core rule doesn't make a rule of the document's own.
fn Model.has_own(self, name: Name) -> Bool {
  @definitions.any(each => each.name == name and not each.is_extension and not each.imports_core())
}

fn Model.only_imports(self, name: Name) -> Bool {
  @definitions.filter(each => each.name == name).all(each => {
    each.imports is some(target) and target.word == name.word and @has_equals(target)
  })
}

fn Model.candidates(self, word: Str) -> List<Name> {
  cited
    .map(place => Name { place, word })
    .filter(name => @has_equals(name) and not @only_imports(name))
}

fn Model.meaning(self, name: Name) -> Name {
  in_core = Name { place: :core, word: name.word }
  if @has_own(name) { return name }
  if @has_equals(in_core) { return in_core }
  if @candidates(name.word) is [only] { only } else { name }
}

fn Model.merged_form(self, place: Place, form: Expression) -> Expression {
  match form {
    :name(word) => :name(@meaning(Name { place, word }).merged())
    :sequence(parts) => :sequence(parts.map(part => @merged_form(place, part)))
    :choice(parts) => :choice(parts.map(part => @merged_form(place, part)))
    :repeat(count, item) => :repeat(count, @merged_form(place, item))
    :list(count, item) => :list(count, @merged_form(place, item))
    else => form
  }
}

// Returns the definitions of the rules that the draft has, extends or reaches.
fn Model.merged(self) -> List<Definition> {
  counted = @definitions.filter(each => not each.imports_core() or @has_own(each.name))
  all = counted.map(each => Definition {
    ..each,
    name: @meaning(each.name),
    body: match each.imports {
      some(target) if @has_equals(target) => :name(@meaning(target).merged())
      else => @merged_form(each.name.place, each.body)
    },
  })

  own = @definitions.filter(each => each.name.place is :draft)
  var reached = Set.of(own.map(each => @meaning(each.name).merged()))
  for _ in all {
    for each in all.filter(each => reached.has(each.name.merged())) {
      for part in drawn.all_in(each.body) {
        if part is :name(used) { reached.add(used) }
      }
    }
  }

  all.filter(each => reached.has(each.name.merged()))
}

fn Definition.written(self, edit rng: Rng, name: Str) -> Text {
  "{name} {if @is_extension { "=/" } else { "=" }} {drawn.tokens(edit rng, @body).join(" ")}\n"
}

fn Model.text_of(self, edit rng: Rng, place: Place) -> Text {
  own = @definitions.filter(each => each.name.place == place)
  own.map(each => each.written(edit rng, each.name.word)).join("")
}

fn Model.read_apart(self, edit rng: Rng, order: [Place]) -> Catalog {
  documents = order.map(place => {
    document.read(@text_of(edit rng, place), [place.name.upper_ascii(), "RFC{Int(place)}"])
  })

  catalog_of(@text_of(edit rng, :draft), documents)
}

// Returns the name that one of the program's rules has in the merged draft.
fn merged_name(found: Catalog, id: Size) -> Text {
  rule = found.grammar.rules[id]
  name = rule.name.lower_ascii().replace(":", "-")
  if name.has('-') { name } else if rule.origin is :core { "core-{name}" } else { "draft-{name}" }
}

fn merged_names(found: Catalog, ids: [Size]) -> List<Text> {
  ids.map(id => merged_name(found, id)).sorted()
}

// Returns a line for each rule, with its example's length, its first characters and its links.
fn facts(found: Catalog) -> List<Text> {
  lines = List.filled_by(found.grammar.rules.size, id => {
    rule = found.grammar.rules[id]
    length = match found.finding(id) {
      :shortest(example) => "{example.size}"
      :shortest_known(example) => "{example.size} or less"
      :outline(example) => "{example.size} in outline"
      :too_long => "too long"
      :endless => "endless"
    }

    first = found.first_characters(id)
    links = (merged_names(found, rule.uses), merged_names(found, rule.used_by))
    "{merged_name(found, id)} {length} {first.ranges} {first.ranges_if_gaps_are_empty} {links}"
  })

  lines.sorted()
}

fn with_problem(found: Catalog, words: Str) -> List<Text> {
  merged_names(found, listed_ids(found, :problems).filter(id => {
    found.grammar.rules[id].problems.any(problem => problem.message.contains(words))
  }))
}

test "documents in any order mean just what they would if they were merged by hand" (seed: u64) {
  set_time_limit(120s)
  var rng = random.new(seed), order = copy cited
  model = random_model(edit rng)
  merged = model.merged()
  expected = catalog_of(merged.map(each => each.written(edit rng, each.name.merged())).join(""))
  unused = merged_names(expected, listed_ids(expected, :unused))
    .filter(name => name.cut('-').0 is "draft" | "core")
  ambiguous = merged_names(expected, listed_ids(expected, :undefined))
    .filter(name => { model.candidates(name.split('-').list()[1]).size > 1 })
  broken = merged.filter(each => each.imports is some(target) and not model.has_equals(target))

  rng.shuffle(edit order)
  for given in [order, order.reversed()] {
    found = model.read_apart(edit rng, given)
    expect facts(found) == facts(expected)
    for tab in [Tab.rules, :undefined, :endless] {
      expect merged_names(found, listed_ids(found, tab))
        == merged_names(expected, listed_ids(expected, tab))
    }

    expect merged_names(found, listed_ids(found, :unused)) == unused
    expect with_problem(found, "each define it") == ambiguous
    expect Set.of(with_problem(found, " has no ")) == Set.of(broken.map(each => each.name.merged()))
  }
}

test "a document that only has = for names that are defined already changes nothing" (seed: u64) {
  set_time_limit(120s)
  var rng = random.new(seed), model = random_model(edit rng)

  // Nothing cites R, and the others define each name that isn't core, so nothing comes from R.
  model.definitions.retain(each => {
    each.imports?.place != :r and not (each.name.place is :r and each.is_extension)
  })

  for place in [Place.draft, :p, :q] {
    for word in names.filter(word => not word.starts_with("cr")) {
      model.definitions.push(Definition {
        name: Name { place, word },
        body: :string("long", :any_case),
      })
    }
  }

  expect facts(model.read_apart(edit rng, [:r, :p, :q]))
    == facts(model.read_apart(edit rng, [:p, :q]))
}

// What a `=` can say of SP. Each allows one character, which no other does.
type Saying = imports_core | imports_cited | spells_it

test "different definitions all count, and each that differs from the first is reported" (
  seed: u64,
) {
  var rng = random.new(seed)
  sayings = List.filled_by(1 + rng.below(4), _ => pick(edit rng, Saying.all))
  lines = sayings.map(saying => match saying {
    :imports_core =>
      core_import(edit rng, Name { place: :draft, word: "sp" }).written(edit rng, "SP")
    :imports_cited => "Sp = <one, see [Q]>\n"
    :spells_it => "sp = \"3\"\n"
  })

  text = lines.join("") + "a = SP"
  q = ("Q", "one = \"1\"\nb = SP")
  (found, user) = if rng.below(2) == 0 {
    (citing(text + "\ntop = b", [q]), "a")
  } else {
    (citing("top = a b", [("P", text), q]), "P:a")
  }

  characters =
    Saying.all.filter(each => sayings.has(each)).map(each => [`" "`, `"1"`, `"3"`][Int(each)])
  expect fact(found, user, "First characters") == characters.join(" ")
  expect fact(found, "Q:b", "First characters") == `" "`

  differing = List.filled_by(sayings.size, at => at).filter(at => sayings[at] != sayings[0])
  expect found.grammar.rules.flat_map(rule => rule.problems).map(problem => problem.line)
    == differing.map(at => at + 1)
}
