# Reviews

## 2027-01-08, of 602e502
I ran the built program in a terminal on second examples beside gaps, endless rules and huge counts;
text that resembles a rule, a fence or a footer; imports; files behind links and pipes; a byte order
mark; control characters; filters, going back and a 1 by 1 screen. About 65,000 random pairs of
documents were loaded, and 8,500 random drafts browsed with random keys, without a panic. Nine very
large drafts, of up to 500,000 rules, each opened within 6 s.

I found nothing wrong in second examples, or in any result for rules that were read correctly.

### Bugs
All are in finding the rules. Each gives a wrong example, with no problem or undefined name listed.

1. **Markdown code that's marked as another language is read as rules.**

       ```abnf
       req = method SP "/"
       ```

       ~~~ python title="x.py"
       method = "x"
       ~~~

   NOTES.md says that such code is left out, so `method` should be undefined, and `req` should have an
   outline. They are with `~~~ python`, or with backticks for the tildes. Here `req` gets `"x /"`. The
   same happens if the block opens with `~~~ {.python .numberLines}`, with ```` ```{python} ````, or in a
   list, with ```` - ```python ````.

2. **An entity that an XML draft declares is taken for the rule's own text.**

       <!DOCTYPE rfc [ <!ENTITY ver "1.1"> ]>
       <rfc><sourcecode type="abnf">
       version = "&ver;"
       </sourcecode></rfc>

   An XML parser reads `version = "1.1"`, so the example should be `"1.1"`, or else the rule should be
   reported. It gets `"&ver;"`, of 5 characters, and the first character `"&"`, against rules 1 and 4.

3. **A Markdown block that shows a fence hides the ABNF block after it.**

       ~~~
       ```json
       ~~~

       ```abnf
       char = %x30-39
       ```

       ```abnf
       pin = 4char
       ```

   The first block ends at line 3, so `pin` should have `"0000"`, as it does without that block. The
   draft's `char` is lost, and `pin` gets `"aaaa"` from the core CHAR.

4. **A rule loses a line whose comment ends in two spaces and a page number.**

       a = "x"
           "y"  ; see RFC 822  [page 4]

   This is valid ABNF, so the example should be `"xy"`, as it is with one space before the `[`. It gets
   `"x"`, against rules 1 and 8, and line 2 isn't shown on the page.

### For the owner to decide
README.md or NOTES.md allows these, or is silent on them. None of the first nine lists a problem.

- **A blank line inside a rule can cut it short,** even in bare ABNF or a block marked `abnf`.
  `message = "S" CRLF`, a blank line, and `"body"` indented by four gives `"S\r\n"`. If the blank line
  holds spaces, that's valid ABNF. README.md's limits of reading don't mention it.
- **A sample can replace a core or a cited rule.** With `rec = "v" SP "x"` and `reject = "reject"`, the
  sample `sp=reject` gives `rec` the example `"vrejectx"`. `realm="x"` hides a cited `realm` likewise.
- **A sample whose value begins with a slash extends its rule.** A cookie's `Path=/docs` adds an
  alternative to `path`, marks its example "shortest known", and lists `docs` as undefined.
- **An import can mean the wrong thing.** `addr-spec = <from [RFC5322]>` imports the rule `from`, and gave
  `"From:a@b\r\n"`. `char = <DIGIT, see [RFC5234]>` is the core CHAR, so `4char` gives `"aaaa"`.
  `<token, except "a", see [H]>` can give `"a"`.
- **Markdown's comments are read, and its quotes aren't.** `method = "OLD"` on a line between `<!--` and
  `-->` counts, though it doesn't in XML. `> a =/ "y"` in a quoted `abnf` block is lost.
- **An unindented line with a sentence under it is dropped.** `request = "GET" SP "/"`, then
  `SP version CRLF`, then `This is a request.` gives `"GET /"`.
- **A header with no date cuts a rule short** if it follows a form feed with no footer.
- **A `=/` can be hidden,** after a picture's `~~~ cloud` or in `<artwork type="ascii-art">`. So
  `a = "xx"` keeps the example `"xx"` despite `a =/ "y"`.
- **A `#` list can have empty items.** `l = #["foo"]` shows `"" (empty), or else ","`. That follows RFC
  9110's expansion, but a sender mustn't write an empty item.
- **Pseudocode in a cited document marks the draft's examples.** With a line like RFC 3986's
  `scheme = $2`, `u = scheme ":"` is only "shortest known", and `URI:scheme` is listed as a problem.
