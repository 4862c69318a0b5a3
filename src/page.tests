import ./fixtures { catalog_of, grammar_of }
import ./onscreen { page_text }

fn page_for(draft: Str, id: RuleId = 0, width: Int = 70) -> Text {
  page_text(catalog_of(draft), id, width)
}

test "a page has the facts, the diagram, each alternative and the draft's own words" {
  draft = """
      number = ["-"] 1*DIGIT ; whole
             / "0" ("x" / "b") loop
      loop   = "(" loop
      sum    = number
    """
  expect page_for(draft) == """
    Shortest example  "0"
    Its length        1 character
    First characters  "-" "0"-"9"
    Used by           sum
    Uses              DIGIT loop

                   ╭─── ◂ ───╮
    ●─┬─┬───────┬──┴─ DIGIT ─┴───┬─●
      │ ╰─ "-" ─╯                │
      ╰─ "0" ──┬─ "x" ─┬── loop ─╯
               ╰─ "b" ─╯

    Alternatives
      1  [ "-" ] 1*DIGIT
         → "0"
      2  "0" ( "x" / "b" ) loop
         → none, since it never finishes expanding

    Alternatives in ( "x" / "b" )
      1  "x"
         → "x"
      2  "b"
         → "b"

    In the draft
      1  number = ["-"] 1*DIGIT ; whole
      2         / "0" ("x" / "b") loop
    """
}

test "an endless rule is reported, with no example" {
  expect page_for(`a = "(" a ")"`).starts_with("""
    Shortest example  none, since it never finishes expanding
    Is held up by     a
    First characters  none
    Used by           a only
    """)
}

test "an endless rule isn't held up by one that it can do without" {
  part = each("[loop]", "*loop", "#loop", "(loop / SP)")
  expect page_for("a = {part} a\nloop = loop").contains("Is held up by     a\n")
}

test "a page says what depends on a gap" {
  expect page_for(`a = b "1" / "22"`).starts_with("""
    Shortest example  "22" (shortest known)
    Its length        2 characters
                      What the draft doesn't spell out may be shorter.
    First characters  "2"
                      and those of <b>
                      if what's in < > can be empty: "1" "2"
    Used by           no rule
    """)
}

test "an undefined name has a page that leads back to its users" {
  expect page_for("a = b", 1).starts_with("""
    Undefined         The draft uses this name, but never defines it.
    Used by           a
    """)
}

test "an unreadable rule shows its problem and its text" {
  page = page_for("\na = b,")
  expect page.starts_with("Problem           line 2: expected a name")
    and page.ends_with("2  a = b,")
}

test "each link is at a name of its target" {
  rules = catalog_of("a = b *(c / a)\nb = c\nc = SP a")
  page = Page(rules, each(0..4), each(40, 80))
  expect not page.links.is_empty()
  for link in page.links {
    expect page.rows[link.row][link.position].text == rules.grammar.rules[link.target].name
  }
}

test "a line that wrongly isn't indented makes its rule unreadable, and is shown with it" {
  draft = """
    request = method SP target
    SP version CRLF
    method = "GET"
    target = "/"
    version = "V1"
    """
  page = page_for(draft)
  expect page.starts_with("Problem           line 2: this line isn't indented")
  expect page.ends_with("1  request = method SP target\n  2  SP version CRLF")
  expect not page.contains("Shortest example")
  expect page_for(draft, 3).contains("Used by           request\n")

  rules = grammar_of(draft)
  expect rules.rules.map(rule => rule.problems.size) == [1, 0, 0, 0]
  expect [0, 1, 2, 3].map(id => rules.is_unused(id)) == [true, false, false, false]
}

test "a sample is listed as a problem, and is no part of its rule" {
  draft = """
    realm = "realm=" DQUOTE 1*ALPHA DQUOTE

    For example:

       realm="x"
    """
  expect page_for(draft, 0, 80) == """
    Problem           line 5: this was taken for a sample, and not for a definition
    Shortest example  "realm=\\"A\\""
    Its length        9 characters
    First characters  "R" "r"
    Used by           no rule
    Uses              DQUOTE ALPHA

                            ╭─── ◂ ───╮
    ●─ "realm=" ── DQUOTE ──┴─ ALPHA ─┴── DQUOTE ─●

    In the draft
      1  realm = "realm=" DQUOTE 1*ALPHA DQUOTE
      5  realm="x"
    """
}

test "each alternative whose example is empty has a second of its own" {
  page = page_for("path = *( \"/\" seg ) / \"*\"\nseg = 2%x61")
  expect page.lines()[0] == `Shortest example  "" (empty), or else "*"`
  expect page.contains("""
    Alternatives
      1  *( "/" seg )
         → "" (empty), or else "/aa"
      2  "*"
         → "*"

    """)
}

test "so does a nested one, even if its rule has none" {
  lines = page_for(`line = "k" ( *HTAB / "=v" ) ";"`).lines()
  expect lines[0] == `Shortest example  "k;"`
  at = lines.find("  1  *HTAB") else panic("it isn't listed")
  expect lines[at + 1] == `     → "" (empty), or else "\t"`
}

test "a long second is cut short" {
  page = page_for(`pad = [ 1500"x" ]`, 0, 1100)
  expect page.lines()[0]
    == "Shortest example  \"\" (empty), or else \"{"x".repeat(1000)}\" and 500 more"
}
