// Works out which rule each name means, and which rules the draft reaches.
import ./citation
import ./definition { Definition }
import ./document { Alternative, Document, Entry, Origin, Problem, core }
import ./expression { Expression, shadowed }
import ./tokens

// What one document gives to a rule, and the rules that it uses. All of its names are full ones.
pub data Part {
  full_name: Text,
  document: Text?,  // its label, if it's a cited one
  origin: Origin,
  definitions: List<Definition> = [],
  samples: List<Definition> = [],
  alternatives: List<Expression> = [],
  is_unreadable: Bool = false,
  problems: List<Problem> = [],
  uses: List<Text> = [],
}

type Documents {
  draft: read Document,
  cited: [Document],
  by_label: Map<Text, Size> = Map(),        // positions in `cited`
  definers: Map<Text, List<Size>> = Map(),  // those that each name can be imported from
}

// The rule that some prose stands for, if the document has it.
type Import { from: read Document, name: Text, line: Int }

fn Import.is_broken(self) -> Bool { not @from.has_equals_for(@name) }

// Returns the parts of all the rules that the draft has, extends or reaches. The draft's rules come
// first, then the cited ones, and then the other names. A rule's own part comes before any others.
pub fn resolve(draft: Document, cited: [Document]) -> List<Part> {
  documents = Documents(draft, cited)
  var rules = Map<Text, List<Part>>()
  documents.add_parts(core, edit rules)
  documents.add_parts(draft, edit rules)
  for each in cited { documents.add_parts(each, edit rules) }

  roots = draft.entries.map((name, _) => documents.full_name(draft, name).lower_ascii())
  wanted = reach(edit rules, roots)
  documents.report_ambiguous(draft, edit rules)
  for each in cited { documents.report_ambiguous(each, edit rules) }

  var order = Set.of(roots.filter(key => rules[key][0].document is none))
  for each in cited {
    keys = each.entries.map((name, _) => each.qualified(name).lower_ascii())
    order.extend(keys.filter(key => wanted.has(key)))
  }

  order.add_all(wanted)
  var parts = List<Part>()
  parts.reserve(order.size)
  for key in order { parts.append(replace(edit rules[key], [])) }
  parts
}

fn Documents.new(draft: Document, cited: [Document]) -> Documents {
  var documents = Documents { draft, cited }
  for at, each in cited {
    for label in each.labels { documents.by_label[label.lower_ascii()] = at }
  }

  for at, each in cited {
    for key, entry in each.entries {
      if entry.origin is not :defined or core.entries.has(key) { continue }
      if not documents.only_imports(each, entry) {
        documents.definers.get_or_insert(key, []).push(at)
      }
    }
  }

  documents
}

// Returns what one of an entry's alternatives stands for, if it's an import by prose.
fn Documents.import_for(self, from: Document, entry: Entry, alternative: Alternative) -> Import? {
  :written(:prose(words)) = alternative else return none
  line = try entry.lone_prose.get(words)
  found = try citation.first_in(words, @by_label)
  target = @cited[found.document]
  name = match found.first_word {
    some(word) if found.has_comma or target.has_equals_for(word) => word
    else => entry.name
  }

  // Prose that points to its own document's text doesn't make its rule recursive.
  if target.labels == from.labels and name.equals_no_case_ascii(entry.name) { return none }
  Import { from: target, name, line }
}

// Whether all that the entry says is that it's another document's rule of the same name.
fn Documents.only_imports(self, from: Document, entry: Entry) -> Bool {
  not entry.is_unreadable and entry.alternatives.all(alternative => {
    found = @import_for(from, entry, alternative) else return false
    found.name.equals_no_case_ascii(entry.name) and found.from.defines(found.name)
  })
}

// Returns the one cited document that defines the name, if there's just one.
fn Documents.definer(self, name: Str) -> read Document? {
  some([only]) = @definers.get(name.lower_ascii()) else return none
  @cited[only]
}

// Returns the full name of the rule that a name means in a document.
fn Documents.full_name(self, from: Document, name: Str) -> Text {
  if from.defines(name) { return from.qualified(name) }
  if core.entry(name) is none { return (@definer(name) else from).qualified(name) }
  if @draft.defines(name) { shadowed(name) } else { name }
}

fn Documents.add_parts(self, from: Document, edit rules: Map<Text, List<Part>>) {
  for _, entry in from.entries {
    found = @part_for(from, entry)
    key = found.full_name.lower_ascii()
    if edit rules.get(key) is some(parts) {
      parts.insert(if entry.origin is :defined { 0 } else { parts.size }, found)
    } else {
      rules[key] = [found]  // Most rules have one part, and a push would make room for several.
    }
  }
}

fn Documents.part_for(self, from: Document, entry: Entry) -> Part {
  alternatives = entry.alternatives.map(each => @meaning_of(from, entry, each))
  Part {
    full_name: @full_name(from, entry.name),
    document: from.label(),
    origin: entry.origin,
    definitions: entry.definitions,
    samples: entry.samples,
    is_unreadable: entry.is_unreadable,
    problems: entry.problems + @broken_imports(from, entry),
    uses: expression.names_in(alternatives) + @names_if_unreadable(from, entry),
    alternatives,
  }
}

// Returns the alternative with full names. An import becomes the name of the rule that it imports.
fn Documents.meaning_of(
  self,
  from: Document,
  entry: Entry,
  alternative: Alternative,
) -> Expression {
  if @import_for(from, entry, alternative) is some(found) and not found.is_broken() {
    return :name(@full_name(found.from, found.name))
  }

  match alternative {
    :core_rule(name) => :name(@full_name(core, name))
    :written(form) => {
      var renamed = form
      renamed.rename(name => @full_name(from, name))
      renamed
    }
  }
}

fn Documents.broken_imports(self, from: Document, entry: Entry) -> List<Problem> {
  entry.alternatives.filter_map(alternative => {
    found = try @import_for(from, entry, alternative)
    if not found.is_broken() { return none }
    Problem { line: found.line, message: "{found.from.labels[0]} has no {found.name}" }
  })
}

// One typo shouldn't make all that a rule mentions look unused. But an unreadable rule may really
// be prose, so its other words aren't reported as undefined.
fn Documents.names_if_unreadable(self, from: Document, entry: Entry) -> List<Text> {
  if not entry.is_unreadable { return [] }
  entry.definitions.flat_map(each => tokens.of(each)).filter_map(token => {
    :name(word) = token else return none
    if from.entry(word) is none and @definer(word) is none { return none }
    @full_name(from, word)
  })
}

// Reports each name that the document would import, if it weren't for several others defining it.
fn Documents.report_ambiguous(self, from: Document, edit rules: Map<Text, List<Part>>) {
  if @cited.size < 2 { return }

  for key, line in from.first_mentions() {
    definers = @definers.get(key) else continue
    if definers.size == 1 or from.defines(key) { continue }

    // It has no rule if it isn't reached, or is only a word in an unreadable one.
    edit parts = rules.get(from.qualified(key).lower_ascii()) else continue
    labels = definers.map(at => @cited[at].labels[0]).sorted().join(" and ")
    message = "{labels} each define it, so it isn't imported"
    parts[0].problems.push(Problem { line, message })
  }
}

// Returns the roots and the keys of all that they use, nearest first. A name that's only used is
// given an empty part, with the spelling that it's first met in.
fn reach(edit rules: Map<Text, List<Part>>, take roots: List<Text>) -> Set<Text> {
  var seen = Set.of(roots), queue = roots, at = 0
  while at < queue.size {
    var met = List<Part>()
    for user in rules[queue[at]] {
      for name in user.uses {
        if seen.add(name.lower_ascii()) {
          met.push(Part { full_name: name, document: user.document, origin: :undefined })
        }
      }
    }

    for empty in take met {
      key = empty.full_name.lower_ascii()
      _ = rules.get_or_insert(key, [empty])
      queue.push(key)
    }

    at += 1
  }

  seen
}
