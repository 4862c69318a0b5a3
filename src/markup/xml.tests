import ../fixtures { rules_in }
import ../markup

test "in XML, only code is read" {
  source = """
    <?xml version="1.0"?>
    <rfc><t>
      x = prose, <!-- <artwork>
      y = z </artwork> -->
    </t><sourcecode
      type="abnf"><![CDATA[a = <b> "&lt;"
      / c
    ]]></sourcecode><artwork src="figure.svg"/>
      w = 1
    <artwork type='abnf9110'>
    d = &lt;e&gt; "&amp;lt;" <!-- f -->
    </artwork>
    <t>And a picture:</t>
    <artwork>
            +---+
    </artwork>
    <sourcecode type="c">int = 1;</sourcecode></rfc>
    """
  expect rules_in(source) == [`6 a = <b> "&lt;"`, "7   / c", `11 d = <e> "&lt;" `]
}

test "character references are decoded, and others are left alone" {
  expect rules_in(`<rfc><artwork>a = "&#60;&#x26;lt;&other;&#xD800;&"&#13;&#10; b`)
    == [`1 a = "<&lt;&other;&#xD800;&"`, "1  b"]
}

test "a rule ends with its element, and not at a comment or an instruction" {
  expect rules_in("<rfc><artwork>a = b</artwork>\n<artwork>\n     picture</artwork>") == ["1 a = b"]
  expect rules_in("<rfc><artwork>a = b</artwork><artwork>c = d") == ["1 a = b", "1 c = d"]
  expect rules_in("<rfc><artwork>a = b<?rfc x?> c<!--\n--> d") == ["1 a = b c d"]
}

test "a tag inside code is left out, and the code goes on" {
  source = """
    <rfc><sourcecode type="abnf9110"><iref item="Grammar" subitem="a > b"/>
    <x:ref>a</x:ref> = "GET" <x:ref>SP</x:ref> ; it <bcp14>MUST</bcp14>
      "/"
    b = c</sourcecode><t>
    x = 1</t>
    """
  expect rules_in(source) == [`2 a = "GET" SP ; it MUST`, `3   "/"`, "4 b = c"]
}

test "XML may begin with an instruction" {
  expect rules_in(`<?rfc toc="yes"?><rfc><artwork>a = "&lt;"`) == [`1 a = "<"`]
}

test "XML may begin with a comment, and an attribute may hold anything" {
  expect rules_in(`<!-- x --><rfc><artwork name="type=c -> d">a = b`) == ["1 a = b"]
  expect rules_in(`<rfc><artwork type = "c">a = b`).is_empty()
}

test "any XML keeps the numbers of its lines" (text: Text) {
  source = "<rfc><artwork>{text} -->]]>'\">'\">'\"></artwork><artwork>last"
  lines = markup.passages(source).flat_map(each => each.lines)
  expect lines.map(line => line.number).is_sorted() and not lines.any(line => line.text.has('\n'))
  expect lines.last() == Line { number: source.count("\n") + 1, text: "last" }
}
