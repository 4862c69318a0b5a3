# Notes

## Open questions
- Should `SP version CRLF` be reported if it isn't indented, and a sentence is straight under it? The
  two lines make a paragraph of English, as that's defined below, so they end the rule above with no
  warning. To judge the line alone would report the first line of any wrapped sentence instead.

## Rules that must always hold
1. Every example really follows its rule or alternative.
2. No shorter text follows it.
3. A rule that can never finish expanding is reported and has no example, and no other rule is
   reported as endless.
4. A rule's first characters are exactly those that a text following it can begin with, even after
   leading parts that can be empty.
5. Links go both ways: a rule is shown as using another exactly when that one is shown as used by it.
6. A rule that can't be read is reported with its line, and the rest of the draft can still be
   browsed.
7. A diagram's tracks say just what its rule says, at any width.
8. A line of ABNF straight under a rule joins it, begins another, or is reported with its number.
9. Adding a sample between rules changes no example, first character or link of any rule.
10. The rules on unindented lines, samples, web pages and headers change nothing in a file of valid
    ABNF that defines each name once by `=`.

## Other rules
Reading a draft:
- The notation is ABNF: RFC 5234, with `%s` and `%i` from RFC 7405 and `#` lists from RFC 9110.
- Any line that begins `name =` or `name =/` starts a rule, so prose of that shape is taken for one.
  In XML only `<sourcecode>` and `<artwork>` are read. There and in Markdown, code that's marked as
  another language is left out. A rule ends with its element or its fence. XML's character
  references, such as `&#60;`, are decoded, and tags inside code are skipped.
- `<artwork type="ascii-art">` is left out as a picture, so ABNF in one isn't found.
- `my_rule = x` is listed as a problem, and so pseudocode of that shape is too. `3gpp-id = x`,
  `a := x` and `a ::= x` are passed over, so such a name shows up as undefined at most.
- Fences count in plain text too, so a picture's `~~~ word` hides what's between it and a later `~~~`.
- A rule goes on over page breaks, and over lines that are indented further or begin with `/`, `)` or
  `]`. No-break spaces count as indent.
- After a blank line, a rule goes on at any line whose first word is `/`. Another line has to be
  indented further than the rule, and to follow an unfinished rule, begin with `/`, `)` or `]`, or be
  indented past the rule's `=` and the one space that may follow it.
- After a blank line or a page break, English ends a finished rule however far it's indented. That's
  a caption such as `Figure 1`, or a paragraph that begins with a letter and has a word ending in `.`
  or `:` outside of any string, `< >` or comment. Indented text that's in doubt stays with the rule
  above, so a picture or a caption with no number can show up as a problem or as undefined names.
- A line that follows a rule with no blank line or page break between, isn't indented further and
  begins no rule, makes the rule unreadable if it has only ABNF's names, strings, values, prose,
  counts, brackets, slashes and comments. It's shown with the rule, as are further such lines, and
  their names count. The problem gives the first one's number, after any earlier mistake's. English,
  `<CODE ENDS>`, a name whose `=` follows a blank line, and any other text just end the rule.
- A page's footer ends in `[Page 4]`, in any case. The first line after it that isn't blank is the
  header, whatever it says, if it has a letter or digit in the first column and begins no rule. After
  a footer or a form feed, so is a line that ends in a month and year, or begins with `RFC`,
  `Internet-Draft` or `draft-`. Any other header is read as text, so it can cut a rule short.
- Names ignore case. The core rules, such as DIGIT, are supplied where they're used and not defined,
  or are defined as prose that cites RFC 5234.
- A rule that's only extended with `=/` is undefined. One that's repeated unchanged is no problem.
- Two different `=` definitions both count, and the second is listed as a problem, even if they
  differ only in case.
- A rule is unused if no other rule mentions it, so a draft's top rule is listed. Rules that only use
  each other aren't.
- A definition with no blank on either side of its `=` is a *sample* if the draft has a definition of
  that name with a blank beside its `=`, earlier or later. A line's end isn't a blank, and a `=/`
  counts as neither. A sample's text is shown with the rule, but it adds nothing to the rule's
  examples, first characters, diagram, links or literals, and doesn't set its line or spelling. It's
  listed as a problem of the rule, unless it can be read and repeats the rule unchanged.
- A rule is unreadable if it has an underscore in its name, a count above 2^63 - 1, a value above 32
  bits, or brackets 100 deep. The defined names in an unreadable rule still count as used.
- A `#` list is read as a sender must write it, with a comma between items and optional blanks.
- A draft that can't be read, or has no rules, gives a message and exit code 1. So does a web page,
  which is a file that begins with `<!DOCTYPE html` or `<html`, in any case, after any byte order
  mark, white space or `<!-- -->` comments. Its message says to use the draft's text or XML.

Examples and first characters:
- Undefined names, prose and unreadable rules are *gaps*. What one stands for is never guessed, so no
  example goes through it. An example is marked "shortest known" if a gap might allow a shorter one.
  A rule that can't avoid a gap gets an outline in place of an example.
- First characters take each gap for some text that isn't empty, and name the gaps that can come
  first. If empty gaps would allow more characters, those are shown too.
- A rule is endless if it couldn't finish whatever its gaps stood for. That includes a rule that
  isn't recursive itself, but needs an endless one.
- An endless rule is "held up by" the endless rules in it, except those in a part that can finish.
- Length counts characters, and not the bytes of an encoding. Among the shortest texts, one with
  letters and digits is preferred, and a string keeps the case that it's written in.
- Only the first 1,000 characters of an example are shown, with its whole length. If that would be
  10^18 or more, the rule is only said to be too long. But if a gap might allow less, it gets an
  outline.

Filters:
- A filter ignores case, finds any part of a name or a string, and applies to all of the lists.
- The literal filter looks at a rule's own strings and values. It finds `%d71.69.84` by `get`, or by
  how its numbers begin, as in `%d71` or `%x47`. In an unreadable rule, only what's written is found.
