// Reads the drafts that tests write out.
import ./draft

// Returns each definition's name and the numbers of its lines.
pub fn found_in(source: Str) -> Text {
  found = draft.definitions(source)
  found.map(each => "{each.name} {each.lines.map(line => line.number)}").join(", ")
}

// Returns each line of each rule, after its number.
pub fn rules_in(source: Str) -> List<Text> {
  draft.definitions(source).flat_map(found => found.lines.map(line => "{line.number} {line.text}"))
}
