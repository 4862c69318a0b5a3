// Reads what the lists and pages show, for tests that judge by that.
import ./catalog { Catalog }
import ./listing { Filter, Listing, Tab }
import ./page { Page }
import ./span

pub fn listed(found: Catalog, tab: Tab, filter: Filter = Filter {}) -> Text {
  var listing = Listing(found)
  listing.set_filter(found, filter)
  listing.rules_in(tab).map(id => found.grammar.rules[id].name).join(" ")
}

pub fn page_of(found: Catalog, name: Str) -> Text {
  id = found.grammar.find(name) else panic("no rule {name}")
  Page(found, id, 120).rows.map(row => copy span.text_of(row).trim_end()).join("\n")
}

// Returns what a rule's page has beside a label, each time that it has the label.
pub fn fact(found: Catalog, name: Str, label: Str) -> Text {
  page = page_of(found, name)
  page.lines().filter_map(line => line.strip_prefix("{label}  ")?.trim()).join("; ")
}

pub fn example(found: Catalog, name: Str) -> Text { fact(found, name, "Shortest example") }

// Returns the name and the line of each problem in the list of them.
pub fn problems(found: Catalog) -> List<Text> {
  Listing(found).rules_in(:problems).flat_map(id => {
    rule = found.grammar.rules[id]
    rule.problems.map(problem => "{rule.name} {problem.line}")
  })
}
