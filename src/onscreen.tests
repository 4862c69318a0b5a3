// Reads what the lists and pages show, for tests that judge by that.
import ./catalog { Catalog }
import ./fixtures { id_of, names_of }
import ./grammar { RuleId }
import ./listing { Filter, Listing, Tab }
import ./page { Page }
import ./span

pub fn listed_ids(found: Catalog, tab: Tab, filter: Filter = Filter {}) -> List<RuleId> {
  var listing = Listing(found)
  listing.set_filter(found, filter)
  listing.rules_in(tab)
}

pub fn listed(found: Catalog, tab: Tab, filter: Filter = Filter {}) -> Text {
  names_of(found.grammar, listed_ids(found, tab, filter))
}

pub fn by_literal(text: Str) -> Filter { Filter { kind: :literal, text } }

pub fn page_lines(found: Catalog, id: RuleId, width: Int) -> List<Text> {
  Page(found, id, width).rows.map(row => span.text_of(row))
}

pub fn page_text(found: Catalog, id: RuleId, width: Int) -> Text {
  lines = page_lines(found, id, width)
  lines.map(line => line.trim_end()).join("\n")
}

pub fn page_of(found: Catalog, name: Str) -> Text {
  page_text(found, id_of(found.grammar, name), 120)
}

// Returns what a rule's page has beside a label, each time that it has the label.
pub fn fact(found: Catalog, name: Str, label: Str) -> Text {
  page = page_of(found, name)
  page.lines().filter_map(line => line.strip_prefix("{label}  ")?.trim()).join("; ")
}

pub fn example(found: Catalog, name: Str) -> Text { fact(found, name, "Shortest example") }

// Returns the name and the line of each problem in the list of them.
pub fn problems(found: Catalog) -> List<Text> {
  listed_ids(found, :problems).flat_map(id => {
    rule = found.grammar.rules[id]
    rule.problems.map(problem => "{rule.name} {problem.line}")
  })
}
