# Reviews

## 2027-01-08, of 602e502
I ran the built program in a terminal on second examples beside gaps, endless rules and huge counts;
text that resembles a rule, a fence or a footer; imports; files behind links and pipes; a byte order
mark; control characters; filters, going back and a 1 by 1 screen. About 65,000 random pairs of
documents were loaded, and 8,500 random drafts browsed with random keys, without a panic. Nine very
large drafts, of up to 500,000 rules, each opened within 6 s.

I found nothing wrong in second examples, or in any result for rules that were read correctly.

### Bugs
All are in finding the rules. Each gives a wrong example, with no problem or undefined name listed.

1. **Markdown code that's marked as another language is read as rules.**

       ```abnf
       req = method SP "/"
       ```

       ~~~ python title="x.py"
       method = "x"
       ~~~

   NOTES.md says that such code is left out, so `method` should be undefined, and `req` should have an
   outline. They are with `~~~ python`, or with backticks for the tildes. Here `req` gets `"x /"`. The
   same happens if the block opens with `~~~ {.python .numberLines}`, with ```` ```{python} ````, or in a
   list, with ```` - ```python ````.

2. **An entity that an XML draft declares is taken for the rule's own text.**

       <!DOCTYPE rfc [ <!ENTITY ver "1.1"> ]>
       <rfc><sourcecode type="abnf">
       version = "&ver;"
       </sourcecode></rfc>

   An XML parser reads `version = "1.1"`, so the example should be `"1.1"`, or else the rule should be
   reported. It gets `"&ver;"`, of 5 characters, and the first character `"&"`, against rules 1 and 4.

3. **A Markdown block that shows a fence hides the ABNF block after it.**

       ~~~
       ```json
       ~~~

       ```abnf
       char = %x30-39
       ```

       ```abnf
       pin = 4char
       ```

   The first block ends at line 3, so `pin` should have `"0000"`, as it does without that block. The
   draft's `char` is lost, and `pin` gets `"aaaa"` from the core CHAR.

4. **A rule loses a line whose comment ends in two spaces and a page number.**

       a = "x"
           "y"  ; see RFC 822  [page 4]

   This is valid ABNF, so the example should be `"xy"`, as it is with one space before the `[`. It gets
   `"x"`, against rules 1 and 8, and line 2 isn't shown on the page.

### For the owner to decide
README.md or NOTES.md allows these, or is silent on them. None of the first nine lists a problem.

- **A blank line inside a rule can cut it short,** even in bare ABNF or a block marked `abnf`.
  `message = "S" CRLF`, a blank line, and `"body"` indented by four gives `"S\r\n"`. If the blank line
  holds spaces, that's valid ABNF. README.md's limits of reading don't mention it.
- **A sample can replace a core or a cited rule.** With `rec = "v" SP "x"` and `reject = "reject"`, the
  sample `sp=reject` gives `rec` the example `"vrejectx"`. `realm="x"` hides a cited `realm` likewise.
- **A sample whose value begins with a slash extends its rule.** A cookie's `Path=/docs` adds an
  alternative to `path`, marks its example "shortest known", and lists `docs` as undefined.
- **An import can mean the wrong thing.** `addr-spec = <from [RFC5322]>` imports the rule `from`, and gave
  `"From:a@b\r\n"`. `char = <DIGIT, see [RFC5234]>` is the core CHAR, so `4char` gives `"aaaa"`.
  `<token, except "a", see [H]>` can give `"a"`.
- **Markdown's comments are read, and its quotes aren't.** `method = "OLD"` on a line between `<!--` and
  `-->` counts, though it doesn't in XML. `> a =/ "y"` in a quoted `abnf` block is lost.
- **An unindented line with a sentence under it is dropped.** `request = "GET" SP "/"`, then
  `SP version CRLF`, then `This is a request.` gives `"GET /"`.
- **A header with no date cuts a rule short** if it follows a form feed with no footer.
- **A `=/` can be hidden,** after a picture's `~~~ cloud` or in `<artwork type="ascii-art">`. So
  `a = "xx"` keeps the example `"xx"` despite `a =/ "y"`.
- **A `#` list can have empty items.** `l = #["foo"]` shows `"" (empty), or else ","`. That follows RFC
  9110's expansion, but a sender mustn't write an empty item.
- **Pseudocode in a cited document marks the draft's examples.** With a line like RFC 3986's
  `scheme = $2`, `u = scheme ":"` is only "shortest known", and `URI:scheme` is listed as a problem.

## 2027-01-08, a second review, of 9935d04
The code is as it was for the review above, so I looked elsewhere. I ran the built program in a terminal
on names that clash with core rules, slips in ABNF, the labels of code, samples and paths after a page
break, odd spaces and line ends, files cut short, circles of imports, pasting and typing ahead, resizing,
Ctrl-Z and pipes.

24,000 random rules with many ties are listed just as they were before second examples, at d9d1330, but
for the second itself. Twelve large drafts of awkward shapes, and one that cites 300 documents, each
opened within 2 s. The slowest page took 2.2 s, with 5,000 second examples of 1,000 escapes each.
Nothing panicked.

### Bugs
All are in reading the rules. Each gives a wrong example, with no problem or undefined name listed.

1. **A second definition replaces an imported core rule, and the clash isn't reported.**

       CHAR = <CHAR, see [RFC5234]>
       text = 1*CHAR
       char = "%" 2HEXDIG

   Names ignore case, and NOTES.md says that two different `=` definitions both count, and that the
   second is a problem. So line 3 should be listed, and `text` should have `"a"`. That's what happens if
   line 1 is `CHAR = %x01-7F`, or if the imported rule isn't core. Here `text` gets `"%AA"`, and `"%"` as
   its only first character. It's the same if the import comes second, or in a cited document.

2. **A count with a space after it is taken for a repeat of whatever comes next.**

       stmt = ALPHA DIGIT* ";"
       code = "E" 404 "!"

   A star after its item, and a number with no quotes, are slips that a reviewer wants to find. RFC 5234
   allows no space between a repeat and its element, and NOTES.md makes no exception, so both rules
   should be reported as unreadable, as `b = ALPHA DIGIT*` is. Instead `stmt` gets `"A0"`, with no
   semicolon, and `code` gets an `E` and 404 of `!`.

3. **Code that's marked `ebnf` or `text/javascript` is read as ABNF.**

       ```abnf
       pin = 4DIGIT
       ```

       ```ebnf
       digit = "x" ;
       ```

   NOTES.md says that code in another language is left out, so `pin` should have `"0000"`. It gets
   `"xxxx"`. Likewise `method = "x";` is a rule under `text/javascript`, though not under `javascript`.
   Unlike bug 1 of the review above, these also happen in XML, as with `<sourcecode type="ebnf">`.

### For the owner to decide
README.md or NOTES.md allows these, or is silent on them. None lists a problem, except where it says so.

- **What follows a page break can join the rule above.** After `greeting = "hello" SP name` and a page
  break, the sample `"hello bob"`, indented by three more, makes the example `"hello Ahello bob"`. A line
  `/docs` adds an alternative, and a sentence that begins `/.well-known/foo` gets a good rule reported as
  unreadable. After just a blank line, the sample and the sentence do no harm.
- **A Markdown draft's TOML front matter is read as rules.** An author's `uri = "https://example.com/me"`
  hides the cited `URI`, so `link = "<" URI ">"` gets that address as its shortest example.
- **A core rule wins over a cited one of the same name.** If the cited document defines `char`, as JSON's
  does, the draft's `2char` still gives `"aa"`, and its `char =/` extends the core CHAR.
- **Any prose with `5234` in it makes a core name the core rule.** With
  `char = <any Unicode letter; not the CHAR of RFC 5234>`, `2char` gives `"aa"`, and there's no gap.
- **A `=/` doesn't reach a cited rule if the draft also imports that by prose.** With
  `command = <command, see [B]>` and `command =/ "Z"`, the rules of B that use `command` don't allow `Z`.
- **An unindented line with a second slip is dropped.** Straight under `a = "xx"`, a line `| "y"`, one in
  curly quotes, or a `=/` with no name just ends the rule.
- **Characters that can't be seen can lose a line.** `a = "x"` and then `"y"` gives `"x"` if the indent is
  of em spaces, ideographic spaces or Latin-1's no-break spaces. A definition is also lost after a byte
  order mark in the middle of a file, as where two files were joined.
- **Code in another language is read if its fence is never closed,** as in a file that's cut short.
- **Some ABNF in XML isn't read:** `<sourcecode type="application/abnf">`, and a file that's included by
  `src="x.abnf"`. Its names are undefined, unless they're core, so `4char` gives `"aaaa"`.
- **An unreadable rule doesn't use core rules.** With `a = DIGIT | b`, which is listed as a problem, `b`
  is used by `a`, but DIGIT isn't.
- **A draft can't be piped in.** `cat d.txt | tmp/main /dev/stdin` ends with "can't use the terminal: the
  path or the operation is invalid".
