// Works out which rule each name means, and which rules the draft reaches.
import ./document { Document, Entry, core }
import ./expression { shadowed }
import ./tokens

// What one document gives to a rule, and the rules that it uses. All of its names are full ones.
pub data Part { entry: Entry, uses: List<Text> = [] }

type Documents { draft: read Document }

// Returns the parts of the draft's rules, in its order, and then those of the rules that they
// reach. Each rule's own part comes before any that extend it.
pub fn resolve(draft: Document) -> List<Part> {
  documents = Documents { draft }
  var rules = Map<Text, List<Part>>()
  documents.add_parts(core, edit rules)
  documents.add_parts(draft, edit rules)

  var parts = List<Part>()
  for key in reached(rules, draft.entries.keys()) { parts.append(replace(edit rules[key], [])) }
  parts
}

// Returns the full name of the rule that a name means in a document.
fn Documents.full_name(self, from: Document, name: Str) -> Text {
  if from.defines(name) { return name }
  if core.entry(name) is not none and @draft.defines(name) { shadowed(name) } else { name }
}

fn Documents.add_parts(self, from: Document, edit rules: Map<Text, List<Part>>) {
  var used = List<Text>()
  for _, entry in from.entries {
    found = @part_for(from, entry)
    used.extend(found.uses)
    rules.get_or_insert(found.entry.name.lower_ascii(), []).push(found)
  }

  for name in used {
    _ = rules.get_or_insert_by(name.lower_ascii(), () => [Part { entry: Entry { name } }])
  }
}

fn Documents.part_for(self, from: Document, take entry: Entry) -> Part {
  var uses = List<Text>()
  entry.name = @full_name(from, entry.name)
  for edit alternative in entry.alternatives {
    alternative = alternative.renamed(name => @full_name(from, name))
    alternative.walk(each => if each is :name(name) { uses.push(name) })
  }

  // One typo shouldn't make all that a rule mentions look unused. But an unreadable rule may really
  // be prose, so its other words aren't reported as undefined.
  if entry.is_unreadable {
    for definition in entry.definitions {
      for token in tokens.of(definition) {
        if token is :name(word) and from.entry(word) is not none {
          uses.push(@full_name(from, word))
        }
      }
    }
  }

  Part { entry, uses }
}

// Returns the roots and the keys of all that they use, nearest first.
fn reached(rules: Map<Text, List<Part>>, take roots: List<Text>) -> Set<Text> {
  var seen = Set.of(roots), queue = roots, at = 0
  while at < queue.size {
    for each in rules[queue[at]] {
      for name in each.uses {
        key = name.lower_ascii()
        if seen.add(key) { queue.push(key) }
      }
    }

    at += 1
  }

  seen
}
