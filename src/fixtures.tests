// Reads the drafts that tests write out.
import ./catalog { Catalog }
import ./document { Document }
import ./draft
import ./grammar { Grammar }

pub fn grammar_of(source: Str, cited: [Document] = []) -> Grammar {
  grammar.of(document.read(source), cited)
}

pub fn catalog_of(source: Str, cited: [Document] = []) -> Catalog {
  catalog.of(grammar_of(source, cited))
}

// Each cited document is given by its labels and its text.
pub fn citing(source: Str, cited: [(Str, Str)]) -> Catalog {
  catalog_of(source, cited.map(((labels, text)) => {
    document.read(text, labels.split(',').map(label => "{label}"))
  }))
}

// Returns each definition's name and the numbers of its lines.
pub fn found_in(source: Str) -> Text {
  found = draft.definitions(source)
  found.map(each => "{each.name} {each.lines.map(line => line.number)}").join(", ")
}

// Returns each line of each rule, after its number.
pub fn rules_in(source: Str) -> List<Text> {
  draft.definitions(source).flat_map(found => found.lines.map(line => "{line.number} {line.text}"))
}
