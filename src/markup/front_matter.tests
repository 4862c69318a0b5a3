import ../fixtures { catalog_of, citing, rules_in }
import ../onscreen { example, fact, listed, page_of, problems }

test "front matter holds no rules, and its lines are counted" {
  mark = each("%%%", "+++")
  source = """
    {mark}
    name = "Internet-Draft"
    uri = "https://example.com/me"
    {mark}

    ~~~ abnf
    link = name "<" URI ">"
    name = 1*DIGIT
    ~~~
    """
  found = citing(source, [("U", `URI = ALPHA ":"`)])
  expect example(found, "link") == `"0<A:>"`
    and fact(found, "name", "First characters") == `"0"-"9"`
  expect listed(found, :rules) == "link name U:URI DIGIT ALPHA" and problems(found).is_empty()
  expect rules_in(source) == [`7 link = name "<" URI ">"`, "8 name = 1*DIGIT"]
}

test "front matter has to come first, and to be closed by the same mark alone" {
  source = each(
    "%%%\na = \"x\"",
    "b = a\n\n%%%\na = \"x\"\n%%%",
    "%%%\na = \"x\"\n+++",
    "%%%\na = \"x\"\n%%%%",
    " %%%\na = \"x\"\n%%%",
    "%%% title\na = \"x\"\n%%% title",
  )
  expect example(catalog_of(source), "a") == `"x"`
}

test "a cited document's front matter may follow a byte order mark, and have CR LF" {
  lines = ["+++", `b = ""`, "+++", "~~~ abnf", `b = "<"`, "", ` ">"`, "~~~"]
  found = citing("a = b", [("B", "\u{feff}" + lines.map(line => "{line}\r\n").join(""))])
  expect example(found, "a") == `"<>"` and problems(found).is_empty()
  expect page_of(found, "B:b").contains("In B\n  5  b = ")
}
