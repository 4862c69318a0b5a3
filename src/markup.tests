import ./catalog { Catalog }
import ./draft
import ./onscreen { citing, example, fact, listed, page_of, problems }

// Returns each line of each rule, after its number.
fn rules_in(source: Str) -> List<Text> {
  draft.definitions(source).flat_map(found => found.lines.map(line => "{line.number} {line.text}"))
}

test "Markdown's blocks in other languages are left out" {
  source = """
    ~~~ abnf
    a = b
    ~~~
    ```python
    x = 1
    ```
    ```
    c = d
    ```
    """
  expect rules_in(source) == ["2 a = b", "8 c = d"]
}

test "tildes in a plain draft's pictures hide nothing" {
  expect rules_in("~~~ payload ~~~\na = b\n~~~~~~~\n~~~ data\nc = d") == ["2 a = b", "5 c = d"]
}

test "in XML, only code is read" {
  source = """
    <?xml version="1.0"?>
    <rfc><t>
      x = prose, <!-- <artwork>
      y = z </artwork> -->
    </t><sourcecode
      type="abnf"><![CDATA[a = <b> "&lt;"
      / c
    ]]></sourcecode><artwork src="figure.svg"/>
      w = 1
    <artwork type='abnf9110'>
    d = &lt;e&gt; "&amp;lt;" <!-- f -->
    </artwork>
    <t>And a picture:</t>
    <artwork>
            +---+
    </artwork>
    <sourcecode type="c">int = 1;</sourcecode></rfc>
    """
  expect rules_in(source) == [`6 a = <b> "&lt;"`, "7   / c", `11 d = <e> "&lt;" `]
}

test "a fence can name a language such as C++, and have more after it" {
  fence = each("```c++", "``` python title=x", "~~~ \{.go}")
  expect rules_in("{fence}\nx = 1\n{fence[..3]}\na = b") == ["4 a = b"]
}

test "another language's block ends only at a fence like its own" {
  inner = each("~~~~~", "```", "```abnf")
  expect rules_in("````python\n{inner}\nx = 1\n````\na = b") == ["5 a = b"]
}

test "code within a line of Markdown isn't a fence" {
  expect rules_in("```foo``` is a word.\n\n    a = b\n\n```\nc = d\n```")
    == ["3     a = b", "6 c = d"]
}

test "a rule ends at its fence, even if that's indented further" {
  expect rules_in("  ```{each("abnf", "plaintext")}\na = b\n  ```") == ["2 a = b"]
}

test "character references are decoded, and others are left alone" {
  expect rules_in(`<rfc><artwork>a = "&#60;&#x26;lt;&other;&#xD800;&"&#13;&#10; b`)
    == [`1 a = "<&lt;&other;&#xD800;&"`, "1  b"]
}

test "a rule ends with its element, and not at a comment or an instruction" {
  expect rules_in("<rfc><artwork>a = b</artwork>\n<artwork>\n     picture</artwork>") == ["1 a = b"]
  expect rules_in("<rfc><artwork>a = b</artwork><artwork>c = d") == ["1 a = b", "1 c = d"]
  expect rules_in("<rfc><artwork>a = b<?rfc x?> c<!--\n--> d") == ["1 a = b c d"]
}

test "a tag inside code is left out, and the code goes on" {
  source = """
    <rfc><sourcecode type="abnf9110"><iref item="Grammar" subitem="a > b"/>
    <x:ref>a</x:ref> = "GET" <x:ref>SP</x:ref> ; it <bcp14>MUST</bcp14>
      "/"
    b = c</sourcecode><t>
    x = 1</t>
    """
  expect rules_in(source) == [`2 a = "GET" SP ; it MUST`, `3   "/"`, "4 b = c"]
}

test "XML may begin with an instruction" {
  expect rules_in(`<?rfc toc="yes"?><rfc><artwork>a = "&lt;"`) == [`1 a = "<"`]
}

test "XML may begin with a comment, and an attribute may hold anything" {
  expect rules_in(`<!-- x --><rfc><artwork name="type=c -> d">a = b`) == ["1 a = b"]
  expect rules_in(`<rfc><artwork type = "c">a = b`).is_empty()
}

test "any XML keeps the numbers of its lines" (text: Text) {
  source = "<rfc><artwork>{text} -->]]>'\">'\">'\"></artwork><artwork>last"
  lines = lines_of(source)
  expect lines.map(line => line.number).is_sorted() and not lines.any(line => line.text.has('\n'))
  expect lines.last() == Line { number: source.count("\n") + 1, text: "last" }
}

test "front matter holds no rules, and its lines are counted" {
  mark = each("%%%", "+++")
  source = """
    {mark}
    name = "Internet-Draft"
    uri = "https://example.com/me"
    {mark}

    ~~~ abnf
    link = name "<" URI ">"
    name = 1*DIGIT
    ~~~
    """
  found = citing(source, [("U", `URI = ALPHA ":"`)])
  expect example(found, "link") == `"0<A:>"`
    and fact(found, "name", "First characters") == `"0"-"9"`
  expect listed(found, :rules) == "link name U:URI DIGIT ALPHA" and problems(found).is_empty()
  expect rules_in(source) == [`7 link = name "<" URI ">"`, "8 name = 1*DIGIT"]
}

test "front matter has to come first, and to be closed by the same mark alone" {
  source = each(
    "%%%\na = \"x\"",
    "b = a\n\n%%%\na = \"x\"\n%%%",
    "%%%\na = \"x\"\n+++",
    "%%%\na = \"x\"\n%%%%",
    " %%%\na = \"x\"\n%%%",
    "%%% title\na = \"x\"\n%%% title",
  )
  expect example(catalog.read(source), "a") == `"x"`
}

fn message_between(opening: Str, closing: Str, rest: Str = "body") -> Catalog {
  catalog.read("""
    {opening}
    message = "S" CRLF

        ; the rest
        {rest}
    body = "b"
    {closing}
    """)
}

test "in code that's marked as ABNF, a rule goes on after a blank line" {
  (opening, closing) = each(
    ("```abnf", "```"),
    (`<rfc><sourcecode type="abnf">`, "</sourcecode></rfc>"),
    ("~~~ ABNF", "~~~"),
    (`~~~ ABNF title="g"`, "~~~"),
    ("1. ```\{abnf}", "```"),
  )
  found = message_between(opening, closing)
  expect example(found, "message") == `"S\r\nb"` and fact(found, "message", "Uses") == "CRLF body"
  expect listed(found, :unused) == "message" and problems(found).is_empty()
}

test "a blank line still ends a rule in code with no language, and English does anywhere" {
  (opening, rest) = each(("```", "body"), ("```abnf", "That is all."))
  found = message_between(opening, "```", rest)
  expect example(found, "message") == `"S\r\n"` and problems(found).is_empty()
}

test "code is marked as ABNF until its own fence, the next language or the end of the file" {
  rule = "a = b\n\n  c"
  expect rules_in("````abnf\n{each("", "```", "~~~~")}\n{rule}") == ["3 a = b", "5   c"]
  expect rules_in("````abnf\n{each("````", "```text")}\n{rule}") == ["3 a = b"]
}

fn request_beside(opening: Str, indent: Int, closing: Str) -> Catalog {
  margin = " ".repeat(indent)
  catalog.read("""
    ```abnf
    req = method SP "/"
    ```

    {opening}
    {margin}method = "x"
    {margin}{closing}
    """)
}

test "another language's code is left out, however its block is opened" {
  (opening, indent, closing) = each(
    (`~~~ python title="x.py"`, 0, "~~~"),
    ("~~~ \{.python .numberLines}", 0, "~~~"),
    ("```\{python}", 0, "```"),
    ("- ```python", 2, "```"),
    ("1. ```python", 3, "```"),
    ("```ebnf", 0, "```"),
    ("```text/javascript", 0, "```"),
  )
  found = request_beside(opening, indent, closing)
  expect listed(found, :undefined) == "method" and problems(found).is_empty()
  expect example(found, "req") == `none, but in outline: <method> " /"`
}

test "a picture's tildes open no block, and nor does a fence after other text" {
  opening = each(
    "~~~ radio link",
    "~~~ radio\tlink",
    "~~~ mtu=1500 ~~~",
    "~~~...",
    "-~~~python",
    "1 ~~~python",
    ". ~~~python",
    "- see ~~~python",
  )
  expect example(request_beside(opening, 0, "~~~"), "req") == `"x /"`
}

test "code is read if it's marked as plain text, or by a type that's ABNF" {
  found = catalog.read("""
    ```text/plain
    a = "1" b c d e
    ```
    ```txt
    b = "2"
    ```
    ```inline
    c = "3"
    ```
    ```text/abnf
    d = "4"

      "x"
    ```
    ```text/html
    e = "5"
    ```
    """)
  expect example(found, "a") == `none, but in outline: "1234" <e>` and example(found, "d") == `"4"`
  expect listed(found, :undefined) == "e" and problems(found).is_empty()
}

test "an unfinished rule doesn't go on into the next block" {
  found = catalog.read("""
    ```abnf
    a = "x" /
    ```
    ```abnf
      "y"
    b = "z"
    ```
    """)
  expect example(found, "b") == `"z"` and problems(found) == ["a 2"]
  expect fact(found, "a", "Problem")
    == "line 2: expected a name, a string or a value, but the rule ends"
}

test "a cited document's front matter may follow a byte order mark, and have CR LF" {
  lines = ["+++", `b = ""`, "+++", "~~~ abnf", `b = "<"`, "", ` ">"`, "~~~"]
  found = citing("a = b", [("B", "\u{feff}" + lines.map(line => "{line}\r\n").join(""))])
  expect example(found, "a") == `"<>"` and problems(found).is_empty()
  expect page_of(found, "B:b").contains("In B\n  5  b = ")
}
