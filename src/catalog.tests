import ./fixtures { catalog_of }

fn Catalog.describe(self, node: NodeId) -> Text {
  match @finding(node) {
    :shortest(found) => @spell(found)
    :shortest_known(found) => "{@spell(found)}, or shorter"
    :outline(found) => "like {@spell(found)}"
    :too_long => "too long"
    :endless => "endless"
  }
}

fn Catalog.spell(self, found: Example) -> Text {
  found.start()
    .map(symbol => @translation.gap_for(symbol)?.label else "{Char(u8(symbol))}")
    .join("")
}

// These go by the draft's first rule.
fn example_of(draft: Str) -> Text { catalog_of(draft).describe(0) }

fn bounds(ranges: [Range]) -> List<(Int, Int)> { ranges.map(range => (range.low, range.high)) }

fn first_of(draft: Str) -> List<(Int, Int)> { bounds(catalog_of(draft).first_characters(0).ranges) }

test "an example takes the shortest way through" {
  expect example_of(`a = ("DELETE" / "Put" / "POST") SP 2*4DIGIT ["?" a] *ALPHA CRLF`)
    == "Put 00\r\n"
  expect example_of(`a = "(" a ")" / 4"x"`) == "xxxx"
}

test "a list has commas between its items" {
  expect example_of(`a = 3#"x"`) == "x,x,x" and example_of(`a = 1#"x"`) == "x"
  expect example_of(`a = #"x"`) == "" and example_of(`a = #0a`) == ""
}

test "each alternative has its own example, even if it's nested" {
  catalog = catalog_of(`a = "x" / "[" a ("," ("1" / "22") / "end") / b` + "\nb = b")
  choices = catalog.translation.choices[0]
  expect choices.top.map(each => catalog.describe(each.node)) == ["x", "[x,1", "endless"]
  expect choices.nested.map(choice => choice.map(each => catalog.describe(each.node)))
    == [[",1", "end"], ["1", "22"]]
}

test "a rule is endless if it needs itself, or needs a rule that does" {
  catalog = catalog_of("a = \"x\" b\nb = \"(\" b \")\" / 1*b\nc = [b]\nd = d")
  expect [0, 1, 2, 3].map(id => catalog.describe(id)) == ["endless", "endless", "", "endless"]
  expect [0, 1, 2, 3].map(id => catalog.is_endless(id)) == [true, true, false, true]
}

test "a gap makes no example, and doesn't make a rule endless" {
  expect example_of(`a = "GET " uri <a version>`) == "like GET <uri><a version>"
  expect example_of("a = \"x\" b\nb = oops,") == "like x<b>"
  expect example_of(`a =/ "x" a`) == "like <a>"
  expect example_of("a = missing a") == "endless"
}

test "an example says if a gap might allow a shorter one" {
  expect example_of(`a = "xyz" / "x" missing`) == "xyz, or shorter"
  expect example_of(`a = "xyz" / "abc" missing`) == "xyz"
  expect example_of(`a = 0<anything>`) == ""
}

test "a rule keeps its example however much shorter a gap might be, unless that's huge" {
  expect catalog_of(`a = 999999999999999999"x" / missing`).finding(0) is :shortest_known(_)
  expect example_of(`a = 1000000000000000000"x" / missing`) == "like <missing>"
}

test "rules that double have exact sizes, until there are too many" {
  draft = List.filled_by(70, at => "r{at} = r{at + 1} r{at + 1}\n").join("") + "r70 = \"x\""
  catalog = catalog_of(draft)
  expect catalog.finding(20) is :shortest(found) and found.size == 1 << 50
  expect catalog.describe(0) == "too long" and not catalog.is_endless(0)
}

test "first characters look past what can be empty" {
  expect first_of("a = [\"-\"] b %x41 %x42\nb = *DIGIT") == [('-', '-'), ('0', '9'), ('A', 'A')]
  expect first_of(`a = 2#["1"]`) == [('\t', '\t'), (' ', ' '), (',', ','), ('1', '1')]
}

test "a string can begin in either case, unless it's marked %s" {
  expect first_of(`a = "go" / %s"Stop"`) == [('G', 'G'), ('S', 'S'), ('g', 'g')]
}

test "first characters name the gaps that a rule can begin with" {
  found = catalog_of(`a = %x00 / b "1" / "2" <later>`).first_characters(0)
  expect bounds(found.ranges) == [(0, 0), ('2', '2')] and found.gaps == ["<b>"]
  expect bounds(found.ranges_if_gaps_are_empty) == [(0, 0), ('1', '2')]
  expect first_of(`a = %x00 / <prose>`) == [(0, 0)]
  expect catalog_of(`a = <x> / <z> / [<y>] <x> <w>`).first_characters(0).gaps
    == ["<x>", "<y>", "<z>"]
}

// The rules for hosts in RFC 3986, whose shortest texts are easy to work out by hand.
const hosts = """
  host        = IP-literal / IPv4address / reg-name
  IP-literal  = "[" ( IPv6address / IPvFuture  ) "]"
  IPvFuture   = "v" 1*HEXDIG "." 1*( unreserved / ":" )
  IPv6address =                            6( h16 ":" ) ls32
              /                       "::" 5( h16 ":" ) ls32
              / [ *4( h16 ":" ) h16 ] "::"              ls32
              / [ *6( h16 ":" ) h16 ] "::"

  h16         = 1*4HEXDIG
  ls32        = ( h16 ":" h16 ) / IPv4address
  IPv4address = dec-octet "." dec-octet "." dec-octet "." dec-octet
  dec-octet   = DIGIT                 ; 0-9
              / %x31-39 DIGIT         ; 10-99
              / "1" 2DIGIT            ; 100-199
              / "2" %x30-34 DIGIT     ; 200-249
              / "25" %x30-35          ; 250-255

  reg-name    = *( unreserved / "%" HEXDIG HEXDIG )
  unreserved  = ALPHA / DIGIT / "-" / "." / "_" / "~"
  """

test "part of a real grammar" {
  catalog = catalog_of(hosts)
  examples =
    catalog.translation.choices.map(rule => rule.top.map(each => catalog.describe(each.node)))
  expect examples[0] == ["[::]", "0.0.0.0", ""]
  expect examples[3].map(text => text.size) == [15, 15, 5, 2]
  expect examples[7] == ["0", "10", "100", "200", "250"]
  expect bounds(catalog.first_characters(3).ranges) == [('0', ':'), ('A', 'F'), ('a', 'f')]
}
