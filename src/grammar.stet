// Gathers definitions into rules, and links each rule to those that it uses and that use it.
import ./abnf
import ./draft { Definition }
import ./expression { Expression }
import ./tokens

// The rules of RFC 5234's appendix B, which any draft may use without defining them.
const core_source: Str = embed "core.abnf"

// A rule's position in `Grammar.rules`.
pub type RuleId = Size

pub type Origin =
  | draft
  | core
  | undefined  // It's used, or extended with `=/`, but never defined with `=`.

pub data Problem { line: Int, message: Text }

pub data Rule {
  name: Text,
  origin: Origin = :undefined,
  definitions: List<Definition> = [],
  samples: List<Definition> = [],       // These only look like definitions, and are just shown.
  alternatives: List<Expression> = [],  // from all of the definitions that could be read
  is_unreadable: Bool = false,          // Some definition couldn't be read.
  problems: List<Problem> = [],
  uses: List<RuleId> = [],
  used_by: List<RuleId> = [],
}

type Unreadable { problems: List<Problem> }

// The notation of a rule's alternatives so far, and of those in its first definition with `=`.
type Written { all: Set<Text> = Set(), base: Set<Text> = Set() }

// The draft's rules come first, in its order, and then the other names that they use.
pub type Grammar { pub readonly rules: List<Rule> = [], ids: Map<Text, RuleId> = Map() }
  // A name leads to the rule that has it, and each rule's name leads to it.
  claim every key, id in @ids { id < @rules.size and @rules[id].name.lower_ascii() == key }
  claim every id, rule in @rules { @ids.get(rule.name.lower_ascii()) == id }

  // Links go both ways.
  claim every id, rule in @rules {
    (every used in rule.uses { used < @rules.size and @rules[used].used_by.has(id) })
      and (every user in rule.used_by { user < @rules.size and @rules[user].uses.has(id) })
  }

pub fn read(text: Str) -> Grammar {
  core = Map.of(draft.definitions(core_source), rule => (rule.name.lower_ascii(), rule))
  var grammar = Grammar {}, written = Map<RuleId, Written>()
  (definitions, samples) = split_off_samples(draft.definitions(text))
  for definition in definitions {
    id = grammar.find_or_add(definition.name)
    is_core_name = core.has(definition.name.lower_ascii())
    grammar.rules[id].define(definition, is_core_name, edit written.get_or_insert(id, Written {}))
  }

  // Linking a rule adds the names that it uses to the end of the list.
  var id: RuleId = 0
  while id < grammar.rules.size {
    edit rule = grammar.rules[id]
    if rule.origin is :undefined and core.get(rule.name.lower_ascii()) is some(definition) {
      rule.start_from_core(definition, edit written.get_or_insert(id, Written {}))
    }

    grammar.link(id)
    id += 1
  }

  // Samples come last, so that they can't change a rule's place or spelling.
  for sample in samples {
    owner = grammar.find(sample.name) else panic("a sample's name has a definition")
    grammar.rules[owner].add_sample(sample, written[owner])
  }

  for edit rule in grammar.rules { rule.problems.sort_by(problem => problem.line) }
  grammar
}

// What looks like a sample is one if its name also has a `=` with a blank beside it.
fn split_off_samples(take found: List<Definition>) -> (List<Definition>, List<Definition>) {
  var spaced = Set<Text>(), definitions = List<Definition>(), samples = List<Definition>()
  for each in found {
    if not each.is_extension and not each.looks_like_sample() {
      spaced.add(each.name.lower_ascii())
    }
  }

  for each in take found {
    is_sample = each.looks_like_sample() and spaced.has(each.name.lower_ascii())
    if is_sample { samples.push(each) } else { definitions.push(each) }
  }

  (definitions, samples)
}

// Names are the same whatever their case.
pub fn Grammar.find(self, name: Str) -> RuleId? {
  claim if result is some(id) { id < @rules.size }
  claim every id, rule in @rules {
    (result == id) == (rule.name.lower_ascii() == name.lower_ascii())
  }

  @ids.get(name.lower_ascii())
}

// A rule that only uses itself is still unused.
pub fn Grammar.is_unused(self, id: RuleId) -> Bool { @rules[id].used_by.all(user => user == id) }

// Whether the rule may have alternatives that aren't known.
pub fn Rule.is_incomplete(self) -> Bool { @origin is :undefined or @is_unreadable }

fn Grammar.find_or_add(edit self, name: Str) -> RuleId {
  if @find(name) is some(id) { return id }
  @ids[name.lower_ascii()] = @rules.size
  @rules.push(Rule { name })
  @rules.size - 1
}

fn Rule.define(edit self, definition: Definition, is_core_name: Bool, edit written: Written) {
  @definitions.push(definition)
  body = body_of(definition) catch e {
    @problems.extend(e.problems)
    @is_unreadable = true
    if not definition.is_extension { @origin = :draft }
    return
  }

  if is_core_name and cites_core(body) { return }

  // Drafts often repeat their rules in an appendix, which adds nothing.
  alternatives = body.alternatives()
  notations = notations_of(alternatives)
  if not definition.is_extension {
    if @origin is not :draft {
      @origin = :draft
      written.base = notations
    } else if not written.is_repeated_by(notations) {
      message = "it's defined again differently, and is read as allowing both"
      @problems.push(Problem { line: definition.lines[0].number, message })
    }
  }

  @alternatives.extend(alternatives.filter(each => not written.all.has(each.notation())))
  written.all.add_all(notations)
}

fn Rule.add_sample(edit self, sample: Definition, written: Written) {
  @samples.push(sample)
  body: Expression? = body_of(sample) catch _ { none }
  if body is some(readable) and not written.base.is_empty() {
    if @origin is :core and cites_core(readable) { return }
    if written.is_repeated_by(notations_of(readable.alternatives())) { return }
  }

  message = "this was taken for a sample, and not for a definition"
  @problems.push(Problem { line: sample.lines[0].number, message })
}

// Drafts import a core rule by writing DIGIT = <see RFC 5234>.
fn cites_core(body: Expression) -> Bool { body is :prose(text) and text.contains("5234") }

fn notations_of(alternatives: [Expression]) -> Set<Text> {
  Set.of(alternatives.map(alternative => alternative.notation()))
}

fn Written.is_repeated_by(self, notations: Set<Text>) -> Bool {
  notations.has_all(@base) and @all.has_all(notations)
}

fn body_of(definition: Definition) -> Expression {
  var problems = List<Problem>()
  if definition.unindented_line is some(line) {
    problems.push(Problem { line, message: "this line isn't indented further than its rule" })
  }

  body = abnf.parse(definition) catch e {
    // Only the first mistake that's parsed is reported, and none after a line that isn't indented.
    if problems.all(problem => e.line < problem.line) {
      problems.insert(0, Problem { line: e.line, message: e.message })
    }

    fail Unreadable { problems }
  }

  if not problems.is_empty() { fail Unreadable { problems } }
  body
}

fn Rule.start_from_core(edit self, definition: Definition, edit written: Written) {
  body = abnf.parse(definition) catch _ { panic("the core rules are valid ABNF") }
  @name = definition.name
  @origin = :core
  @alternatives = body.alternatives() + @alternatives
  written.base = notations_of(body.alternatives())
  written.all.add_all(written.base)
}

fn Grammar.link(edit self, id: RuleId) {
  var used = Set<RuleId>()
  for name in @names_in(@rules[id]) { used.add(@find_or_add(name)) }
  for other in used {
    @rules[id].uses.push(other)
    @rules[other].used_by.push(id)
  }
}

fn Grammar.names_in(self, rule: Rule) -> List<Text> {
  var names = List<Text>()
  for alternative in rule.alternatives {
    alternative.walk(part => if part is :name(name) { names.push(name) })
  }

  // One typo shouldn't make all that a rule mentions look unused. But an unreadable rule may really
  // be prose, so its other words aren't reported as undefined.
  if rule.is_unreadable {
    for definition in rule.definitions {
      for token in tokens.of(definition) {
        :name(word) = token else continue
        if @find(word) is some(id) and not @rules[id].definitions.is_empty() { names.push(word) }
      }
    }
  }

  names
}
