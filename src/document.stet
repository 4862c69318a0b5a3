// Gathers one document's definitions by name, without looking up the names that they use.
import ./abnf
import ./definition { Definition }
import ./draft
import ./expression { Expression }
import ./tokens

// The rules of RFC 5234's appendix B, which any document may use without defining them.
const core_source: Str = embed "core.abnf"

pub const core: Document = read_core()

// How a name is defined. In one document, that goes by its definitions with `=`, so a name that's
// undefined there may still mean a core or a cited rule.
pub type Origin =
  | defined    // The document has a rule of its own.
  | core       // It's the core rule, since each `=` imports that, as in DIGIT = <see RFC 5234>.
  | undefined  // It's used, or extended with `=/`, but never defined with `=`.

pub type Alternative =
  | written(Expression)
  | core_rule(name: Text)  // A rule of the document's own can also import the core rule.

// Once it's part of a rule, a problem in a cited document has that document's label.
pub data Problem { line: Int, message: Text, document: Text? = none }

// All that one document says about a name.
pub data Entry {
  name: Text,
  origin: Origin,
  definitions: List<Definition> = [],
  samples: List<Definition> = [],        // These only look like definitions, and are just shown.
  alternatives: List<Alternative> = [],  // from all of the definitions that could be read
  is_unreadable: Bool = false,           // Some definition couldn't be read.
  problems: List<Problem> = [],
  // The words of each `=` definition that's just one prose, and the first line that has them.
  lone_prose: Map<Text, Int> = Map(),
}

pub data Document {
  labels: List<Text> = [],    // Only a cited document has any.
  entries: Map<Text, Entry>,  // in the document's order, by their names in lower case
}

// What one definition says. If it can't be read, it has problems and no alternatives.
type Parsed {
  line: Int,
  is_extension: Bool,
  alternatives: List<Alternative> = [],
  problems: List<Problem> = [],
}

// The alternatives of a rule's first `=`, and all that the document has given it so far.
type Seen { first: Set<Alternative>?, all: Set<Alternative> = Set() }

pub fn read(text: Str, labels: [Text] = []) -> Document {
  (definitions, samples) = split_off_samples(draft.definitions(text))
  var entries = Map<Text, Entry>(), samples_by_name = by_name(samples)
  for key, own in take by_name(definitions) {
    entries[key] = Entry(own, samples_by_name.swap_remove(key) else [])
  }

  Document { labels, entries }
}

fn read_core() -> Document {
  entries = Map.of(draft.definitions(core_source), definition => {
    body = abnf.body_of(definition) catch _ { panic("the core rules are valid ABNF") }
    entry = Entry { name: definition.name, origin: :core, alternatives: alternatives_of(body) }
    (definition.name.lower_ascii(), entry)
  })

  Document { entries }
}

// The label that the document is shown by.
pub fn Document.label(self) -> Text? { @labels.first() }

// Returns the full name of one of the document's own rules.
pub fn Document.qualified(self, name: Str) -> Text {
  if @labels.first() is some(label) { "{label}:{name}" } else { name }
}

pub fn Document.entry(self, name: Str) -> read Entry? { @entries.get(name.lower_ascii()) }

pub fn Document.has_equals_for(self, name: Str) -> Bool {
  @entry(name)?.origin is some(:defined | :core)
}

// Whether the document has a rule of its own by that name.
pub fn Document.defines(self, name: Str) -> Bool { @entry(name)?.origin == :defined }

// For each name in lower case, returns the line of the first definition that has it on either side.
pub fn Document.first_mentions(self) -> Map<Text, Int> {
  var lines = Map<Text, Int>()
  for _, entry in @entries {
    for definition in entry.definitions {
      line = definition.lines[0].number
      for token in tokens.of(definition) + [:name(definition.name)] {
        :name(name) = token else continue
        edit first = lines.get_or_insert(name.lower_ascii(), line)
        first = min(first, line)
      }
    }
  }

  lines
}

// What looks like a sample is one if its name also has a `=` with a blank beside it.
fn split_off_samples(take found: List<Definition>) -> (List<Definition>, List<Definition>) {
  var spaced = Set<Text>(), definitions = List<Definition>(), samples = List<Definition>()
  for each in found {
    if not each.is_extension and not each.looks_like_sample() {
      spaced.add(each.name.lower_ascii())
    }
  }

  for each in take found {
    is_sample = each.looks_like_sample() and spaced.has(each.name.lower_ascii())
    if is_sample { samples.push(each) } else { definitions.push(each) }
  }

  (definitions, samples)
}

fn by_name(take definitions: List<Definition>) -> Map<Text, List<Definition>> {
  var groups = Map<Text, List<Definition>>()
  for each in take definitions { groups.get_or_insert(each.name.lower_ascii(), []).push(each) }
  groups
}

fn Entry.new(take definitions: List<Definition>, take samples: List<Definition>) -> Entry {
  parsed = definitions.map(each => Parsed(each))
  var entry = Entry { name: definitions[0].name, origin: origin_of(parsed) }, seen = Seen(entry)
  for each in take parsed {
    if not entry.is_needless_import(each) { entry.add(each, edit seen) }
  }

  for sample in samples { entry.check_sample(Parsed(sample), seen) }
  Entry { ..entry, definitions, samples }
}

fn origin_of(definitions: [Parsed]) -> Origin {
  if definitions.all(each => each.is_extension) { return :undefined }
  if definitions.all(each => each.is_extension or each.imports_core()) { :core } else { :defined }
}

// Unless the document has a rule of its own, a core name means the core rule without an import.
fn Entry.is_needless_import(self, definition: Parsed) -> Bool {
  definition.imports_core() and @origin is not :defined
}

fn Entry.add(edit self, take definition: Parsed, edit seen: Seen) {
  Parsed { line, is_extension, alternatives, problems } = take definition
  if not is_extension {
    if alternatives is [:written(:prose(words))] { _ = @lone_prose.get_or_insert(words, line) }
    if seen.first is none {
      seen.first = Set.of(alternatives)
    } else if problems.is_empty() and not seen.is_repeated_by(alternatives) {
      message = "it's defined again differently, and is read as allowing both"
      @problems.push(Problem { line, message })
    }
  }

  if not problems.is_empty() { @is_unreadable = true }
  @problems.append(problems)

  // Drafts often repeat their rules in an appendix, which adds nothing.
  added = alternatives.filter(each => not seen.all.has(each))
  seen.all.extend(added)
  @alternatives.append(added)
}

// Reports the sample, unless it repeats a rule that could be read.
fn Entry.check_sample(edit self, sample: Parsed, seen: Seen) {
  are_readable = sample.problems.is_empty() and seen.first is some(first) and not first.is_empty()
  if @is_needless_import(sample) or (are_readable and seen.is_repeated_by(sample.alternatives)) {
    return
  }

  message = "this was taken for a sample, and not for a definition"
  @problems.push(Problem { line: sample.line, message })
}

// A core rule's first `=` is the one in RFC 5234.
fn Seen.new(entry: Entry) -> Seen {
  if entry.origin is not :core { return Seen { first: none } }
  Seen { first: Set.of(core.entries[entry.name.lower_ascii()].alternatives) }
}

// Whether the alternatives leave out none of the first `=`, and add none that's new.
fn Seen.is_repeated_by(self, alternatives: [Alternative]) -> Bool {
  first = @first else return false
  alternatives.all(each => first.has(each) or @all.has(each))
    and Set.of(alternatives).has_all(first)
}

fn Parsed.new(definition: Definition) -> Parsed {
  (line, is_extension) = (definition.lines[0].number, definition.is_extension)
  body = abnf.body_of(definition) catch e {
    problems = e.errors.map(error => Problem { line: error.line, message: error.message })
    return Parsed { line, is_extension, problems }
  }

  // Drafts import a core rule by writing DIGIT = <see RFC 5234>.
  if body is :prose(words)
      and words.contains("5234")
      and core.entry(definition.name) is some(rule) {
    return Parsed { line, is_extension, alternatives: [:core_rule(rule.name)] }
  }

  Parsed { line, is_extension, alternatives: alternatives_of(body) }
}

fn Parsed.imports_core(self) -> Bool { @alternatives is [:core_rule(_)] }

fn alternatives_of(take body: Expression) -> List<Alternative> {
  body.alternatives().map(each => Alternative.written(each))
}
