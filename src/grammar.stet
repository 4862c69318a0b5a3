// Puts each rule together from its parts, and links it to those that it uses and that use it.
import ./definition { Definition }
import ./document { Document, Origin, Problem }
import ./expression { Expression, shown }
import ./imports { Part }

// A rule's position in `Grammar.rules`.
pub type RuleId = Size

// A rule's text in one document, which has a label if it's a cited one.
pub data Source { document: Text?, definitions: List<Definition>, samples: List<Definition> }

pub data Rule {
  name: Text,
  full_name: Text,  // No other rule has this, so it's what alternatives refer to.
  document: Text?,  // the label of its own document, if that's a cited one
  origin: Origin,
  sources: List<Source> = [],
  alternatives: List<Expression> = [],  // from all of the definitions that could be read
  is_unreadable: Bool = false,          // Some definition couldn't be read.
  problems: List<Problem> = [],
  uses: List<RuleId> = [],
  used_by: List<RuleId> = [],
}

// The draft's rules come first, in its order, then the cited ones, and then the other names in use.
pub type Grammar { pub readonly rules: List<Rule> = [], ids: Map<Text, RuleId> = Map() }
  // A full name leads to the rule that has it, and each rule's full name leads to it.
  claim every key, id in @ids {
    id < @rules.size and @rules[id].full_name.lower_ascii() == key
  }
  claim every id, rule in @rules { @ids.get(rule.full_name.lower_ascii()) == id }
  claim every rule in @rules { rule.name == shown(rule.full_name) }

  // Links go both ways.
  claim every id, rule in @rules {
    (every used in rule.uses { used < @rules.size and @rules[used].used_by.has(id) })
      and (every user in rule.used_by { user < @rules.size and @rules[user].uses.has(id) })
  }

pub fn of(draft: Document, cited: [Document]) -> Grammar {
  var grammar = Grammar {}, uses = Map<RuleId, List<Text>>()
  for each in take imports.resolve(draft, cited) {
    id = grammar.find_or_add(each)
    uses.get_or_insert(id, []).append(each.uses)
    grammar.rules[id].add(each)
  }

  for id, names in uses { grammar.link(id, names) }
  grammar
}

// Finds a rule by its full name, whatever the case.
pub fn Grammar.find(self, name: Str) -> RuleId? {
  claim if result is some(id) { id < @rules.size }
  claim every id, rule in @rules {
    (result == id) == (rule.full_name.lower_ascii() == name.lower_ascii())
  }

  @ids.get(name.lower_ascii())
}

// A rule that only uses itself is still unused.
pub fn Grammar.is_unused(self, id: RuleId) -> Bool { @rules[id].used_by.all(user => user == id) }

pub fn Rule.definitions(self) -> List<Definition> {
  @sources.flat_map(source => source.definitions)
}

// Whether the rule may have alternatives that aren't known.
pub fn Rule.is_incomplete(self) -> Bool { @origin is :undefined or @is_unreadable }

// A rule has the spelling, the document and the origin of its first part.
fn Grammar.find_or_add(edit self, part: Part) -> RuleId {
  if @find(part.full_name) is some(id) { return id }
  @ids[part.full_name.lower_ascii()] = @rules.size
  @rules.push(Rule {
    name: shown(part.full_name),
    full_name: part.full_name,
    document: part.document,
    origin: part.origin,
  })

  @rules.size - 1
}

fn Rule.add(edit self, take part: Part) {
  if not part.definitions.is_empty() {
    @sources.push(Source {
      document: part.document,
      definitions: part.definitions,
      samples: part.samples,
    })
  }

  @alternatives.append(part.alternatives)
  if part.is_unreadable { @is_unreadable = true }

  problems = part.problems.sorted_by(problem => problem.line)
  @problems.append(problems.map(problem => Problem { ..problem, document: part.document }))
}

fn Grammar.link(edit self, id: RuleId, names: [Text]) {
  used = Set.of(names.map(name => @find(name) else panic("every name that's used has a rule")))
  for other in used {
    @rules[id].uses.push(other)
    @rules[other].used_by.push(id)
  }
}
