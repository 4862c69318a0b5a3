// Fixed cases of what a name means, judged by what's shown.
import ./catalog { Catalog }
import ./listing { Listing, Tab }
import ./page { Page }
import ./span

fn listed(found: Catalog, tab: Tab) -> Text {
  Listing(found).rules_in(tab).map(id => found.grammar.rules[id].name).join(" ")
}

fn page_of(found: Catalog, name: Str) -> Text {
  id = found.grammar.find(name) else panic("no rule {name}")
  Page(found, id, 120).rows.map(row => copy span.text_of(row).trim_end()).join("\n")
}

// Returns what a rule's page has beside a label, each time that it has the label.
fn fact(found: Catalog, name: Str, label: Str) -> Text {
  page = page_of(found, name)
  page.lines().filter_map(line => line.strip_prefix("{label}  ")?.trim()).join("; ")
}

fn example(found: Catalog, name: Str) -> Text { fact(found, name, "Shortest example") }

test "a draft's own cr doesn't change CRLF" {
  found = catalog.read("a = cr CRLF\ncr = \"carriage\"")
  expect example(found, "a") == `"carriage\r\n"`
  expect listed(found, :rules) == "a cr CRLF CR LF" and fact(found, "cr", "Used by") == "a"
  expect page_of(found, "CRLF").contains("●─ CR ── LF ─●")
  expect Page(found, 2, 80).links.map(link => link.target) == [0, 3, 4, 3, 4]
}

test "a =/ on a core rule still changes the core rules that use it" {
  found = catalog.read("a = CRLF\ncr =/ \"\"")
  expect example(found, "a") == `"\n"` and listed(found, :rules) == "a CR CRLF LF"
}
