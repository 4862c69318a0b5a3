// Fixed cases of what a name means, judged by what's shown.
import ./fixtures { catalog_of, citing }
import ./listing { Filter }
import ./onscreen { example, fact, listed, page_of, problems }
import ./page { Page }

const uri = """
  authority = host [ ":" port ]
  host = "h" token
  token = "u"
  port = 1*DIGIT
  spare = missing
  """

const base = """
  line = command CRLF
  command = "NOOP" / "(" line ")"
  """

test "a draft's own cr doesn't change CRLF" {
  found = catalog_of("a = cr CRLF\ncr = \"carriage\"")
  expect example(found, "a") == `"carriage\r\n"`
  expect listed(found, :rules) == "a cr CRLF CR LF" and fact(found, "cr", "Used by") == "a"
  expect page_of(found, "CRLF").contains("●─ CR ── LF ─●")
  expect Page(found, 2, 80).links.map(link => link.target) == [0, 3, 4, 3, 4]

  with_base = citing("a = cr line\ncr = \"carriage\"", [("B", base)])
  expect example(with_base, "a") == `"carriageNOOP\r\n"`
}

test "a =/ on a core rule still changes the core rules that use it" {
  found = catalog_of("a = CRLF\ncr =/ \"\"")
  expect example(found, "a") == `"\n"` and listed(found, :rules) == "a CR CRLF LF"
}

test "a cited document's = on a core name is its own, but its =/ is shared" {
  found = citing("a = x DIGIT BIT", [("P", "x = DIGIT HEXDIG\nDIGIT = \"dd\"\nBIT =/ \"\"")])
  expect example(found, "a") == `"dd00"`
  expect listed(found, :rules) == "a P:x P:DIGIT DIGIT BIT HEXDIG"
}

test "a name that the draft doesn't define means the rule of the one document that does" {
  found = citing("a = authority\nb = token", [("URI,RFC3986", uri)])
  expect example(found, "a") == `"hu"` and fact(found, "a", "Uses") == "URI:authority"
  expect example(found, "b") == `"u"` and listed(found, :undefined) == ""
  expect listed(found, :rules) == "a b URI:authority URI:host URI:token URI:port DIGIT"
  expect listed(found, :rules, Filter { kind: :literal, text: "h" }) == "URI:host"
}

test "a =/ adds to a cited rule, for every rule that uses it" {
  found = citing("command =/ \"Z\"\nbatch = 2line", [("B", base)])
  expect example(found, "batch") == `"Z\r\nZ\r\n"`
  expect fact(found, "batch", "First characters") == `"(" "N" "Z" "n" "z"`
  expect page_of(found, "B:command").contains("""
    Alternatives
      1  "NOOP"
         → "NOOP"
      2  "(" B:line ")"
         → "(Z\\r\\n)"
      3  "Z"
         → "Z"

    """)
  expect listed(found, :undefined) == "" and listed(found, :unused) == "batch"
  expect listed(found, :rules) == "batch B:line B:command CRLF CR LF"
}

test "a = leaves a cited rule of the same name alone" {
  found = citing("command = \"Z\"\nbatch = 2line", [("B", base)])
  expect example(found, "batch") == `"NOOP\r\nNOOP\r\n"`
  expect listed(found, :unused) == "command batch" and listed(found, :problems) == ""
}

test "a cited rule that's only extended is listed, but not as unused" {
  found = citing("spare =/ \"s\"", [("URI", uri)])
  expect listed(found, :rules) == "URI:spare" and listed(found, :unused) == ""
  expect listed(found, :undefined) == "URI:missing"
}

test "an unreadable rule uses the cited rules that it names" {
  found = citing("a = x | other words", [("P", "x = y,\ny = SP\nz = ,")])
  expect listed(found, :rules) == "a P:x P:y SP" and listed(found, :undefined) == ""
  expect listed(found, :problems) == "a P:x"
}

test "a rule's source lines are under the label of the document that they're in" {
  found = citing("command =/ \"Z\"\nbatch = 2line", [("X", "\n\ncommand =/ \"XX\""), ("B", base)])
  expect page_of(found, "B:command").ends_with("""
    In B
      2  command = "NOOP" / "(" line ")"

    In the draft
      1  command =/ "Z"

    In X
      3  command =/ "XX"
    """)
}

test "a warning says which document it's about" {
  found = citing("x =/ (", [("P", "\nx = y\nx =/ ("), ("Q", "\nx =/ (")])
  expect fact(found, "P:x", "Problem").split(';').map(problem => problem.cut(':').0.trim())
    == ["line 3", "line 1 of the draft", "line 2 of Q"]
  expect fact(found, "P:y", "Undefined") == "P uses this name, but never defines it."
}

const http = """
  Host = uri-host ":" port token
  uri-host = <host, see [URI], Section 3.2.2>
  port = <Defined in RFC 3986>
  token = "tt"
  """

test "prose that cites a given label stands for the rule there" {
  found = citing(http, [("URI,RFC3986", uri)])
  expect example(found, "Host") == `"hu:0tt"`
  expect fact(found, "Host", "First characters") == `"H" "h"`
  expect listed(found, :rules) == "Host uri-host port token URI:host URI:token URI:port DIGIT"
  expect listed(found, :unused) == "Host"
  expect listed(found, :undefined) == "" and listed(found, :problems) == ""
  expect listed(found, :rules, Filter { text: "uri:" }) == "URI:host URI:token URI:port"

  expect page_of(found, "uri-host").contains("●─ URI:host ─●")
  expect page_of(found, "URI:host").ends_with("In URI\n  2  host = \"h\" token")
  expect fact(found, "URI:host", "Uses") == "URI:token"
  expect fact(found, "URI:host", "Used by") == "uri-host"
}

test "prose that cites no given label stays a gap, and is no problem" {
  found = citing(http, [("URI", uri)])
  expect example(found, "Host") == `none, but in outline: "hu:" <Defined in RFC 3986> "tt"`
  expect listed(found, :problems) == ""
}

test "an import is named by its first word or by its own name, and is a problem if that's missing" {
  draft = """
    host = <hots, see [URI]>
    b = <port as in [uri]>
    token = <RFC3986, Section 2>
    c = <any valid URI>
    port = <see RFC 39860>
    """
  found = citing(draft, [("URI,RFC3986", uri)])
  expect example(found, "b") == `"0"` and example(found, "token") == `"u"`
  expect ["host", "c", "port"].all(name => example(found, name).contains("in outline"))
  expect listed(found, :problems) == "host"
  expect fact(found, "host", "Problem") == "line 1: URI has no hots"
}

test "only a = definition that's just one prose is an import" {
  prose = "<host, see [URI]>"
  draft = each("a =/ {prose}", "a = {prose} / \"\"", "a = [{prose}]", "a = \"\"\na={prose}")
  expect listed(citing(draft, [("URI", uri)]), :rules) == "a"
}

test "an import needs a = in the document that it cites, and is reported once" {
  found = citing("x = <see [P]>\nx = <see [P]>\ny = <SP, [P]>", [("P", "x =/ SP"), ("Q", "x = SP")])
  expect fact(found, "x", "Problem") == "line 1: P has no x"
  expect fact(found, "y", "Problem") == "line 3: P has no SP"
}

test "a =/ on a name that's imported by prose leaves the cited rule alone" {
  found = citing("token = <see [URI]>\ntoken =/ \"\"\na = host token", [("URI", uri)])
  expect example(found, "a") == `"hu"`
}

test "prose that cites RFC 5234 for a core rule still means the shared one" {
  cited = [("RFC5234", "DIGIT = \"x\""), ("P", "SP = <see RFC 5234>")]
  found = citing("DIGIT = <see RFC 5234>\nSP = <see [P]>\na = DIGIT SP", cited)
  expect example(found, "a") == `"0 "` and listed(found, :rules) == "DIGIT SP a SP"
}

test "documents import from each other in a circle, but not from the draft" {
  draft = "top = <x, see [P]>\nz = \"z\""
  p = "x = \"a\" y\ny = <y, see [Q]>"
  expect listed(citing(draft, [("P", p), ("Q", `y = "b" x`)]), :endless) == "top P:x P:y Q:y"

  found = citing(draft, [("P", p), ("Q", `y = "b" x / z`)])
  expect listed(found, :endless) == "" and listed(found, :undefined) == "Q:z"
  expect example(found, "top") == `none, but in outline: "a" <Q:z>`
  expect listed(found, :unused) == "top z"
}

test "a rule isn't endless because its prose cites its own document" {
  found = citing("a = y", [("RFC1", "x = <as RFC 1 says above>\ny = <x, see RFC 1>")])
  expect example(found, "a") == "none, but in outline: <as RFC 1 says above>"
  expect listed(found, :endless) == "" and listed(found, :problems) == ""
}

test "a name that several documents define is undefined, unless the others only import it" {
  h = "token = \"t\"\nauthority = <authority, see [URI]>"
  var cited: List<(Str, Str)> = [("URI,RFC3986", uri), ("H", h)]
  if each(false, true) { cited.reverse() }
  found = citing("a = authority\nb = token", cited)
  expect example(found, "a") == `"hu"` and fact(found, "a", "Uses") == "URI:authority"
  expect example(found, "b") == "none, but in outline: <token>"
  expect listed(found, :undefined) == "token" and listed(found, :problems) == "token"
  expect fact(found, "token", "Problem") == "line 2: H and URI each define it, so it isn't imported"
}

test "a document counts if its rule isn't just the other's of the same name" {
  p = each("x = <y, see [Q]>", "x = <see [Q]>\nx =/ SP", "x = <see [Q]>\nx = ,", "x = <see [R]>")
  found = citing("a = x", [("P", p), ("Q", "x = SP\ny = SP"), ("R", "z = SP")])
  expect fact(found, "x", "Problem").starts_with("line 1: P and Q each")
}

test "a =/ on a name that several documents define extends none of them" {
  cited = [("P", "x = \"p\"\np = x"), ("Q", "x = \"q\"\nq = x"), ("R", "r = SP\nx =/ \"\"\nr =/ x")]
  found = citing("a = p q\nb = r | x", cited)
  expect example(found, "a") == `"pq"` and listed(found, :undefined) == "R:x"
  expect fact(found, "R:x", "Problem").starts_with("line 2: P and Q each")
}

test "cited and core rules have second examples too" {
  found = citing("port = <port, see [URI]>", [("URI", "port = *DIGIT")])
  expect example(found, each("port", "URI:port")) == `"" (empty), or else "0"`
  expect example(catalog_of("a = LWSP"), "LWSP") == `"" (empty), or else " "`
}

const char_import = "CHAR = <CHAR, see [RFC5234]>"

test "an imported core rule and a second definition both count, and the later is a problem" {
  var lines: List<Text> = [char_import, "text = 1*CHAR", `char = "%" 2HEXDIG`]
  if each(false, true) { lines.reverse() }
  name = lines[0].cut(' ').0
  found = catalog_of(lines.join("\n"))
  expect example(found, "text") == `"a"` and problems(found) == ["{name} 3"]
  expect fact(found, "text", "First characters") == `"\x01"-"\x7F"`
  expect fact(found, name, "Problem").starts_with("line 3: it's defined again")

  as_cited = citing("t = text", [("B", lines.join("\n"))])
  expect example(as_cited, "t") == `"a"` and problems(as_cited) == ["B:{name} 3"]
}

test "a core rule may be imported twice in any words, and a sample of it is set aside" {
  twice = catalog_of("{char_import}\ntext = 1*CHAR\nCHAR = <Defined in RFC 5234>")
  expect example(twice, "text") == `"a"` and problems(twice).is_empty()

  sampled = catalog_of("{char_import}\ntext = 1*CHAR\nchar=\"\"")
  expect example(sampled, "text") == `"a"` and listed(sampled, :rules) == "CHAR text"
  expect fact(sampled, "CHAR", "Problem").contains("sample")
}

test "a second definition of an imported core rule leaves the core rule alone" {
  found = catalog_of("CR = <CR, see [RFC5234]>\ncr = \"zz\"\na = CR CRLF\nb = CRLF")
  expect example(found, "a") == `"\r\r\n"`
    and fact(found, "a", "First characters") == `"\r" "Z" "z"`
  expect example(found, "b") == `"\r\n"` and fact(found, "b", "First characters") == `"\r"`
  expect problems(found) == ["CR 2"]
}

test "an import of a core rule counts beside a definition that's circular or can't be read" {
  found = catalog_of("{char_import}\nchar = {each("CHAR", ",")}")
  expect example(found, "CHAR").starts_with(`"a"`) and problems(found) == ["CHAR 2"]
}

test "a core rule that's imported and extended is still core, and other prose imports none" {
  found = catalog_of("""
    BIT = <see RFC 5234>
    BIT =/ "2"
    SP = <core>
    a = BIT SP
    """)
  bit = found.grammar.rules[0]
  expect bit.name == "BIT" and bit.origin is :core
  expect page_of(found, "BIT").contains("In the draft\n  1  BIT = ")
  expect fact(found, "BIT", "First characters") == `"0"-"2"`
  expect example(found, "a") == `none, but in outline: "0" <core>` and problems(found).is_empty()
}

test "a rule that both imports a core rule and spells it out links to the core rule" {
  found = catalog_of("""
    DIGIT = <DIGIT, see [RFC5234]>
    DIGIT = %x30-39
    pin = 2DIGIT [ HEXDIG ]
    """)
  expect example(found, "pin") == `"00"` and listed(found, :rules) == "DIGIT pin DIGIT HEXDIG"
  expect page_of(found, "DIGIT").contains("In the draft\n  1  DIGIT = ")

  (own, pin, supplied, hexdig) = (0, 1, 2, 3)
  rules = found.grammar.rules
  expect rules[own].used_by == [pin] and rules[own].uses == [supplied]
  expect rules[supplied].origin is :core and rules[supplied].used_by == [own, hexdig]
  expect problems(found) == ["DIGIT 2"]
  expect fact(found, "DIGIT", "Problem").starts_with("line 2: it's defined again")
}

test "a =/ that imports a core rule adds nothing to it, but links a rule of the draft's own to it" {
  extension = "DIGIT =/ <see RFC 5234>"
  alone = catalog_of(extension)
  expect listed(alone, :rules) == "DIGIT" and fact(alone, "DIGIT", "Uses") == ""
  expect fact(alone, "DIGIT", "First characters") == `"0"-"9"`

  beside = catalog_of("DIGIT = \"dd\"\n{extension}")
  expect example(beside, "DIGIT") == `"0"` and problems(beside).is_empty()
}
