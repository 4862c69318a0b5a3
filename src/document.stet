// Gathers one document's definitions by name, without looking up the names that they use.
import ./abnf
import ./draft { Definition }
import ./expression { Expression }
import ./tokens

// The rules of RFC 5234's appendix B, which any document may use without defining them.
const core_source: Str = embed "core.abnf"

pub const core: Document = read_core()

// The body of a definition that imports the core rule of its name, in whatever words. No document
// can write this prose, since it has a >.
pub const core_import = Expression.prose("<core>")

pub type Origin =
  | defined
  | core
  | undefined  // It's used, or extended with `=/`, but never defined with `=`.

// Once it's part of a rule, a problem in a cited document has that document's label.
pub data Problem { line: Int, message: Text, document: Text? = none }

// All that one document says about a name.
pub data Entry {
  name: Text,
  origin: Origin = :undefined,
  has_equals: Bool = false,  // A core rule can have one too, as in DIGIT = <see RFC 5234>.
  definitions: List<Definition> = [],
  samples: List<Definition> = [],       // These only look like definitions, and are just shown.
  alternatives: List<Expression> = [],  // from all of the definitions that could be read
  is_unreadable: Bool = false,          // Some definition couldn't be read.
  problems: List<Problem> = [],
  // The words of each `=` definition that's just one prose, and the first line that has them.
  lone_prose: Map<Text, Int> = Map(),
}

pub data Document {
  labels: List<Text> = [],    // Only a cited document has any.
  entries: Map<Text, Entry>,  // in the document's order, by their names in lower case
}

type Unreadable { problems: List<Problem> }

// The notation of a rule's alternatives so far, and of those in its first definition with `=`.
type Written { all: Set<Text> = Set(), base: Set<Text> = Set() }

pub fn read(text: Str, labels: [Text] = []) -> Document {
  var entries = Map<Text, Entry>(), written = Map<Text, Written>()
  (definitions, samples) = split_off_samples(draft.definitions(text))
  for definition in definitions {
    key = definition.name.lower_ascii()
    edit entry = entries.get_or_insert(key, Entry { name: definition.name })
    entry.define(definition, edit written.get_or_insert(key, Written {}))
  }

  // A core name that's only imported or extended is the core rule itself, so it needs no import.
  for key, supplied in core.entries {
    if edit entries.get(key) is some(entry) and entry.origin is :undefined {
      entry.origin = :core
      entry.alternatives.retain(each => each != core_import)
      written[key].base = notations_of(supplied.alternatives)
      written[key].all.add_all(notations_of(supplied.alternatives))
    }
  }

  // Samples come last, so that they can't change a rule's place or spelling.
  for sample in samples {
    key = sample.name.lower_ascii()
    entries[key].add_sample(sample, written[key])
  }

  Document { labels, entries }
}

fn read_core() -> Document {
  entries = Map.of(draft.definitions(core_source), definition => {
    body = abnf.parse(definition) catch _ { panic("the core rules are valid ABNF") }
    entry = Entry { name: definition.name, origin: :core, alternatives: body.alternatives() }
    (definition.name.lower_ascii(), entry)
  })

  Document { entries }
}

// The label that the document is shown by.
pub fn Document.label(self) -> Text? { @labels.first() }

// Returns the full name of one of the document's own rules.
pub fn Document.qualified(self, name: Str) -> Text {
  if @labels.first() is some(label) { "{label}:{name}" } else { name }
}

pub fn Document.entry(self, name: Str) -> read Entry? { @entries.get(name.lower_ascii()) }

pub fn Document.has_equals_for(self, name: Str) -> Bool { @entry(name)?.has_equals == true }

// Whether the document has a rule of its own by that name.
pub fn Document.defines(self, name: Str) -> Bool { @entry(name)?.origin == :defined }

// For each name in lower case, returns the line of the first definition that has it on either side.
pub fn Document.first_mentions(self) -> Map<Text, Int> {
  var lines = Map<Text, Int>()
  for _, entry in @entries {
    for definition in entry.definitions {
      line = definition.lines[0].number
      for token in tokens.of(definition) + [:name(definition.name)] {
        :name(name) = token else continue
        edit first = lines.get_or_insert(name.lower_ascii(), line)
        first = min(first, line)
      }
    }
  }

  lines
}

// What looks like a sample is one if its name also has a `=` with a blank beside it.
fn split_off_samples(take found: List<Definition>) -> (List<Definition>, List<Definition>) {
  var spaced = Set<Text>(), definitions = List<Definition>(), samples = List<Definition>()
  for each in found {
    if not each.is_extension and not each.looks_like_sample() {
      spaced.add(each.name.lower_ascii())
    }
  }

  for each in take found {
    is_sample = each.looks_like_sample() and spaced.has(each.name.lower_ascii())
    if is_sample { samples.push(each) } else { definitions.push(each) }
  }

  (definitions, samples)
}

fn Entry.define(edit self, definition: Definition, edit written: Written) {
  @definitions.push(definition)
  had_equals = @has_equals
  if not definition.is_extension { @has_equals = true }
  body = body_of(definition) catch e {
    @problems.extend(e.problems)
    @is_unreadable = true
    if not definition.is_extension { @origin = :defined }
    return
  }

  // Drafts often repeat their rules in an appendix, which adds nothing.
  alternatives = body.alternatives()
  notations = notations_of(alternatives)
  if not definition.is_extension {
    if body is :prose(words) {
      _ = @lone_prose.get_or_insert(words, definition.lines[0].number)
    }

    if body != core_import { @origin = :defined }
    if not had_equals {
      written.base = notations
    } else if not written.is_repeated_by(notations) {
      message = "it's defined again differently, and is read as allowing both"
      @problems.push(Problem { line: definition.lines[0].number, message })
    }
  }

  @alternatives.extend(alternatives.filter(each => not written.all.has(each.notation())))
  written.all.add_all(notations)
}

fn Entry.add_sample(edit self, sample: Definition, written: Written) {
  @samples.push(sample)
  body: Expression? = body_of(sample) catch _ { none }
  if body is some(readable) and not written.base.is_empty() {
    if @origin is :core and readable == core_import { return }
    if written.is_repeated_by(notations_of(readable.alternatives())) { return }
  }

  message = "this was taken for a sample, and not for a definition"
  @problems.push(Problem { line: sample.lines[0].number, message })
}

// Drafts import a core rule by writing DIGIT = <see RFC 5234>.
fn imports_core(name: Str, body: Expression) -> Bool {
  body is :prose(text) and text.contains("5234") and core.entry(name) is not none
}

fn notations_of(alternatives: [Expression]) -> Set<Text> {
  Set.of(alternatives.map(alternative => alternative.notation()))
}

fn Written.is_repeated_by(self, notations: Set<Text>) -> Bool {
  notations.has_all(@base) and @all.has_all(notations)
}

fn body_of(definition: Definition) -> Expression {
  var problems = List<Problem>()
  if definition.unindented_line is some(line) {
    problems.push(Problem { line, message: "this line isn't indented further than its rule" })
  }

  body = abnf.parse(definition) catch e {
    // Only the first mistake that's parsed is reported, and none after a line that isn't indented.
    if problems.all(problem => e.line < problem.line) {
      problems.insert(0, Problem { line: e.line, message: e.message })
    }

    // But each line with a misplaced repeat is reported, whatever comes before it.
    for token in tokens.of(definition) {
      if token is :loose_repeat(line) {
        problems.push(Problem { line, message: abnf.loose_repeat })
      }
    }

    fail Unreadable { problems: Set.of(problems).keys() }
  }

  if not problems.is_empty() { fail Unreadable { problems } }
  if imports_core(definition.name, body) { core_import } else { body }
}
