// Fixed cases of what a name means, judged by what's shown.
import ./catalog { Catalog }
import ./document
import ./listing { Filter, Listing, Tab }
import ./page { Page }
import ./span

const uri = """
  authority = host [ ":" port ]
  host = "h" token
  token = "u"
  port = 1*DIGIT
  spare = missing
  """

const base = """
  line = command CRLF
  command = "NOOP" / "(" line ")"
  """

// Each cited document is given by its labels and its text.
fn citing(draft: Str, cited: [(Str, Str)]) -> Catalog {
  catalog.read(draft, cited.map(((labels, text)) => {
    document.read(text, labels.split(',').map(label => "{label}"))
  }))
}

fn listed(found: Catalog, tab: Tab, filter: Filter = Filter {}) -> Text {
  var listing = Listing(found)
  listing.set_filter(found, filter)
  listing.rules_in(tab).map(id => found.grammar.rules[id].name).join(" ")
}

fn page_of(found: Catalog, name: Str) -> Text {
  id = found.grammar.find(name) else panic("no rule {name}")
  Page(found, id, 120).rows.map(row => copy span.text_of(row).trim_end()).join("\n")
}

// Returns what a rule's page has beside a label, each time that it has the label.
fn fact(found: Catalog, name: Str, label: Str) -> Text {
  page = page_of(found, name)
  page.lines().filter_map(line => line.strip_prefix("{label}  ")?.trim()).join("; ")
}

fn example(found: Catalog, name: Str) -> Text { fact(found, name, "Shortest example") }

test "a draft's own cr doesn't change CRLF" {
  found = catalog.read("a = cr CRLF\ncr = \"carriage\"")
  expect example(found, "a") == `"carriage\r\n"`
  expect listed(found, :rules) == "a cr CRLF CR LF" and fact(found, "cr", "Used by") == "a"
  expect page_of(found, "CRLF").contains("●─ CR ── LF ─●")
  expect Page(found, 2, 80).links.map(link => link.target) == [0, 3, 4, 3, 4]

  with_base = citing("a = cr line\ncr = \"carriage\"", [("B", base)])
  expect example(with_base, "a") == `"carriageNOOP\r\n"`
}

test "a =/ on a core rule still changes the core rules that use it" {
  found = catalog.read("a = CRLF\ncr =/ \"\"")
  expect example(found, "a") == `"\n"` and listed(found, :rules) == "a CR CRLF LF"
}

test "a cited document's = on a core name is its own, but its =/ is shared" {
  found = citing("a = x DIGIT BIT", [("P", "x = DIGIT HEXDIG\nDIGIT = \"dd\"\nBIT =/ \"\"")])
  expect example(found, "a") == `"dd00"`
  expect listed(found, :rules) == "a P:x P:DIGIT DIGIT BIT HEXDIG"
}

test "a name that the draft doesn't define means the rule of the one document that does" {
  found = citing("a = authority\nb = token", [("URI,RFC3986", uri)])
  expect example(found, "a") == `"hu"` and fact(found, "a", "Uses") == "URI:authority"
  expect example(found, "b") == `"u"` and listed(found, :undefined) == ""
  expect listed(found, :rules) == "a b URI:authority URI:host URI:token URI:port DIGIT"
  expect listed(found, :rules, Filter { kind: :literal, text: "h" }) == "URI:host"
}

test "a =/ adds to a cited rule, for every rule that uses it" {
  found = citing("command =/ \"Z\"\nbatch = 2line", [("B", base)])
  expect example(found, "batch") == `"Z\r\nZ\r\n"`
  expect fact(found, "batch", "First characters") == `"(" "N" "Z" "n" "z"`
  expect page_of(found, "B:command").contains("""
    Alternatives
      1  "NOOP"
         → "NOOP"
      2  "(" B:line ")"
         → "(Z\\r\\n)"
      3  "Z"
         → "Z"

    """)
  expect listed(found, :undefined) == "" and listed(found, :unused) == "batch"
  expect listed(found, :rules) == "batch B:line B:command CRLF CR LF"
}

test "a = leaves a cited rule of the same name alone" {
  found = citing("command = \"Z\"\nbatch = 2line", [("B", base)])
  expect example(found, "batch") == `"NOOP\r\nNOOP\r\n"`
  expect listed(found, :unused) == "command batch" and listed(found, :problems) == ""
}

test "a cited rule that's only extended is listed, but not as unused" {
  found = citing("spare =/ \"s\"", [("URI", uri)])
  expect listed(found, :rules) == "URI:spare" and listed(found, :unused) == ""
  expect listed(found, :undefined) == "URI:missing"
}

test "an unreadable rule uses the cited rules that it names" {
  found = citing("a = x | other words", [("P", "x = y,\ny = SP\nz = ,")])
  expect listed(found, :rules) == "a P:x P:y SP" and listed(found, :undefined) == ""
  expect listed(found, :problems) == "a P:x"
}

test "a rule's source lines are under the label of the document that they're in" {
  found = citing("command =/ \"Z\"\nbatch = 2line", [("X", "\n\ncommand =/ \"XX\""), ("B", base)])
  expect page_of(found, "B:command").ends_with("""
    In B
      2  command = "NOOP" / "(" line ")"

    In the draft
      1  command =/ "Z"

    In X
      3  command =/ "XX"
    """)
}

test "a warning says which document it's about" {
  found = citing("x =/ (", [("P", "\nx = y\nx =/ ("), ("Q", "\nx =/ (")])
  expect fact(found, "P:x", "Problem").split(';').map(problem => problem.cut(':').0.trim())
    == ["line 3", "line 1 of the draft", "line 2 of Q"]
  expect fact(found, "P:y", "Undefined") == "P uses this name, but never defines it."
}
