// Works out which rule each name means, and which rules the draft reaches.
import ./document { Document, Entry, core }
import ./tokens

// What one document gives to a rule, and the names of the rules that it uses.
pub data Part { entry: Entry, uses: List<Text> = [] }

// Returns the parts of the draft's rules, in its order, and then those of the rules that they
// reach. Each rule's own part comes before any that extend it.
pub fn resolve(draft: Document) -> List<Part> {
  var rules = Map<Text, List<Part>>()
  add_parts(core, edit rules)
  add_parts(draft, edit rules)

  var parts = List<Part>()
  for key in reached(rules, draft.entries.keys()) { parts.append(replace(edit rules[key], [])) }
  parts
}

fn add_parts(from: Document, edit rules: Map<Text, List<Part>>) {
  var used = List<Text>()
  for key, entry in from.entries {
    found = Part { entry, uses: names_in(from, entry) }
    used.extend(found.uses)
    if entry.origin is :defined { rules[key] = [] }
    rules.get_or_insert(key, []).push(found)
  }

  for name in used {
    _ = rules.get_or_insert_by(name.lower_ascii(), () => [Part { entry: Entry { name } }])
  }
}

fn names_in(from: Document, entry: Entry) -> List<Text> {
  var names = List<Text>()
  for alternative in entry.alternatives {
    alternative.walk(each => if each is :name(name) { names.push(name) })
  }

  // One typo shouldn't make all that a rule mentions look unused. But an unreadable rule may really
  // be prose, so its other words aren't reported as undefined.
  if entry.is_unreadable {
    for definition in entry.definitions {
      for token in tokens.of(definition) {
        if token is :name(word) and from.entry(word) is not none { names.push(word) }
      }
    }
  }

  names
}

// Returns the roots and the keys of all that they use, nearest first.
fn reached(rules: Map<Text, List<Part>>, take roots: List<Text>) -> Set<Text> {
  var seen = Set.of(roots), queue = roots, at = 0
  while at < queue.size {
    for each in rules[queue[at]] {
      for name in each.uses {
        key = name.lower_ascii()
        if seen.add(key) { queue.push(key) }
      }
    }

    at += 1
  }

  seen
}
