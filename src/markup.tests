import ./draft

// Returns each line of each rule, after its number.
fn rules_in(source: Str) -> List<Text> {
  draft.definitions(source).flat_map(found => found.lines.map(line => "{line.number} {line.text}"))
}

test "Markdown's blocks in other languages are left out" {
  source = """
    ~~~ abnf
    a = b
    ~~~
    ```python
    x = 1
    ```
    ```
    c = d
    ```
    """
  expect rules_in(source) == ["2 a = b", "8 c = d"]
}

test "tildes in a plain draft's pictures hide nothing" {
  expect rules_in("~~~ payload ~~~\na = b\n~~~~~~~\n~~~ data\nc = d") == ["2 a = b", "5 c = d"]
}

test "in XML, only code is read" {
  source = """
    <?xml version="1.0"?>
    <rfc><t>
      x = prose, <!-- <artwork>
      y = z </artwork> -->
    </t><sourcecode
      type="abnf"><![CDATA[a = <b> "&lt;"
      / c
    ]]></sourcecode><artwork src="figure.svg"/>
      w = 1
    <artwork type='abnf9110'>
    d = &lt;e&gt; "&amp;lt;" <!-- f -->
    </artwork>
    <t>And a picture:</t>
    <artwork>
            +---+
    </artwork>
    <sourcecode type="c">int = 1;</sourcecode></rfc>
    """
  expect rules_in(source) == [`6 a = <b> "&lt;"`, "7   / c", `11 d = <e> "&lt;" `]
}

test "any XML keeps its number of lines" (text: Text) {
  source = "<rfc><artwork>{text}"
  expect plain_text(source).count("\n") == source.count("\n")
}
