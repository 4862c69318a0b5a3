import ../catalog { Catalog }
import ../fixtures { catalog_of, rules_in }
import ../onscreen { example, fact, listed, problems }

test "Markdown's blocks in other languages are left out" {
  source = """
    ~~~ abnf
    a = b
    ~~~
    ```python
    x = 1
    ```
    ```
    c = d
    ```
    """
  expect rules_in(source) == ["2 a = b", "8 c = d"]
}

test "tildes in a plain draft's pictures hide nothing" {
  expect rules_in("~~~ payload ~~~\na = b\n~~~~~~~\n~~~ data\nc = d") == ["2 a = b", "5 c = d"]
}

test "a fence can name a language such as C++, and have more after it" {
  fence = each("```c++", "``` python title=x", "~~~ \{.go}")
  expect rules_in("{fence}\nx = 1\n{fence[..3]}\na = b") == ["4 a = b"]
}

test "another language's block ends only at a fence like its own" {
  inner = each("~~~~~", "```", "```abnf")
  expect rules_in("````python\n{inner}\nx = 1\n````\na = b") == ["5 a = b"]
}

test "code within a line of Markdown isn't a fence" {
  expect rules_in("```foo``` is a word.\n\n    a = b\n\n```\nc = d\n```")
    == ["3     a = b", "6 c = d"]
}

test "a rule ends at its fence, even if that's indented further" {
  expect rules_in("  ```{each("abnf", "plaintext")}\na = b\n  ```") == ["2 a = b"]
}

fn message_between(opening: Str, closing: Str, rest: Str = "body") -> Catalog {
  catalog_of("""
    {opening}
    message = "S" CRLF

        ; the rest
        {rest}
    body = "b"
    {closing}
    """)
}

test "in code that's marked as ABNF, a rule goes on after a blank line" {
  (opening, closing) = each(
    ("```abnf", "```"),
    (`<rfc><sourcecode type="abnf">`, "</sourcecode></rfc>"),
    ("~~~ ABNF", "~~~"),
    (`~~~ ABNF title="g"`, "~~~"),
    ("1. ```\{abnf}", "```"),
  )
  found = message_between(opening, closing)
  expect example(found, "message") == `"S\r\nb"` and fact(found, "message", "Uses") == "CRLF body"
  expect listed(found, :unused) == "message" and problems(found).is_empty()
}

test "a blank line still ends a rule in code with no language, and English does anywhere" {
  (opening, rest) = each(("```", "body"), ("```abnf", "That is all."))
  found = message_between(opening, "```", rest)
  expect example(found, "message") == `"S\r\n"` and problems(found).is_empty()
}

test "code is marked as ABNF until its own fence, the next language or the end of the file" {
  rule = "a = b\n\n  c"
  expect rules_in("````abnf\n{each("", "```", "~~~~")}\n{rule}") == ["3 a = b", "5   c"]
  expect rules_in("````abnf\n{each("````", "```text")}\n{rule}") == ["3 a = b"]
}

fn request_beside(opening: Str, indent: Int, closing: Str) -> Catalog {
  margin = " ".repeat(indent)
  catalog_of("""
    ```abnf
    req = method SP "/"
    ```

    {opening}
    {margin}method = "x"
    {margin}{closing}
    """)
}

test "another language's code is left out, however its block is opened" {
  (opening, indent, closing) = each(
    (`~~~ python title="x.py"`, 0, "~~~"),
    ("~~~ \{.python .numberLines}", 0, "~~~"),
    ("```\{python}", 0, "```"),
    ("- ```python", 2, "```"),
    ("1. ```python", 3, "```"),
    ("```ebnf", 0, "```"),
    ("```text/javascript", 0, "```"),
  )
  found = request_beside(opening, indent, closing)
  expect listed(found, :undefined) == "method" and problems(found).is_empty()
  expect example(found, "req") == `none, but in outline: <method> " /"`
}

test "a picture's tildes open no block, and nor does a fence after other text" {
  opening = each(
    "~~~ radio link",
    "~~~ radio\tlink",
    "~~~ mtu=1500 ~~~",
    "~~~...",
    "-~~~python",
    "1 ~~~python",
    ". ~~~python",
    "- see ~~~python",
  )
  expect example(request_beside(opening, 0, "~~~"), "req") == `"x /"`
}

test "code is read if it's marked as plain text, or by a type that's ABNF" {
  found = catalog_of("""
    ```text/plain
    a = "1" b c d e
    ```
    ```txt
    b = "2"
    ```
    ```inline
    c = "3"
    ```
    ```text/abnf
    d = "4"

      "x"
    ```
    ```text/html
    e = "5"
    ```
    """)
  expect example(found, "a") == `none, but in outline: "1234" <e>` and example(found, "d") == `"4"`
  expect listed(found, :undefined) == "e" and problems(found).is_empty()
}

test "an unfinished rule doesn't go on into the next block" {
  found = catalog_of("""
    ```abnf
    a = "x" /
    ```
    ```abnf
      "y"
    b = "z"
    ```
    """)
  expect example(found, "b") == `"z"` and problems(found) == ["a 2"]
  expect fact(found, "a", "Problem")
    == "line 2: expected a name, a string or a value, but the rule ends"
}
