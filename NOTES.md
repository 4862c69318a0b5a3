# Notes

## Open questions
- The spec doesn't name a notation. Drafts of protocols use ABNF, so that's what is read: RFC
  5234, with `%s` and `%i` from RFC 7405 and `#` lists from RFC 9110.
- What should an undefined name, or prose such as `<see RFC 3986>`, stand for? Nothing is guessed.
  No example goes through one, and a rule isn't called endless because of one.
- Is a draft's top rule unused? A draft doesn't say which rule is its top, so it's listed with the
  other rules that no other rule mentions. Rules that only use each other aren't listed.
- Which of two different `=` definitions counts? Both do, and the second is listed as a problem. The
  alternative is to count only one. A repeat that differs only in case is listed too.
- Should more near misses be listed as problems? `my_rule = x` is, and so pseudocode of that shape is
  too. `3gpp-id = x`, `a := x` and `a ::= x` are passed over, so such a name shows up as undefined at
  most. Listing them would add lines such as `0x01 = reserved`, and all of any ASN.1.
- Should `<artwork type="ascii-art">` be read? It's left out as a picture, so ABNF in one isn't found.
  Reading it would take a picture's `x = 1` for a rule, as happens in plain text.
- Should less be taken for part of a rule? Indented text after a blank line or a page break is kept
  unless it's plainly English, so a picture or a caption with no number can be read as part of the
  rule above it. That shows up as a problem or as undefined names. Guessing more could silently drop
  a rule's own lines.

## Rules that must always hold
1. Every example really follows its rule or alternative.
2. No shorter text follows it.
3. A rule that can never finish expanding is reported and has no example, and no other rule is
   reported as endless.
4. A rule's first characters are exactly those that a text following it can begin with, even after
   leading parts that can be empty.
5. Links go both ways: a rule is shown as using another exactly when that one is shown as used by it.
6. A rule that can't be read is reported with its line, and the rest of the draft can still be
   browsed.
7. A diagram's tracks say just what its rule says, at any width.
8. A line of ABNF straight under a rule joins it, begins another, or is reported with its number.
9. Adding a sample between rules changes no example, first character or link of any rule.

## Other rules
Reading a draft:
- Any line that begins `name =` or `name =/` starts a rule, so prose of that shape is taken for one.
  In XML only `<sourcecode>` and `<artwork>` are read. There and in Markdown, code that's marked as
  another language is left out. A rule ends with its element or its fence. XML's character
  references, such as `&#60;`, are decoded, and tags inside code are skipped.
- Fences count in plain text too, so a picture's `~~~ word` hides what's between it and a later `~~~`.
- A rule goes on over page breaks, and over lines that are indented further or begin with `/`, `)` or
  `]`. No-break spaces count as indent.
- After a blank line, a rule goes on at any line whose first word is `/`. Another line has to be
  indented further than the rule, and to follow an unfinished rule, begin with `/`, `)` or `]`, or be
  indented past the rule's `=` and the one space that may follow it.
- After a blank line or a page break, English ends a finished rule however far it's indented. That's
  a caption such as `Figure 1`, or a paragraph that begins with a letter and has a word ending in `.`
  or `:` outside of any string, `< >` or comment.
- A line that follows a rule with no blank line or page break between, isn't indented further and
  begins no rule, makes the rule unreadable if it has only ABNF's names, strings, values, prose,
  counts, brackets, slashes and comments. It's shown with the rule, as are further such lines, and
  their names count. The problem gives the first one's number, after any earlier mistake's. English,
  `<CODE ENDS>`, a name whose `=` follows a blank line, and any other text just end the rule.
- A page's footer ends in `[Page 4]`, in any case. The first line after it that isn't blank is the
  header, whatever it says, if it has a letter or digit in the first column and begins no rule. After
  a footer or a form feed, so is a line that ends in a month and year, or begins with `RFC`,
  `Internet-Draft` or `draft-`. Any other header is read as text, so it can cut a rule short.
- Names ignore case. The core rules, such as DIGIT, are supplied where they're used and not defined,
  or are defined as prose that cites RFC 5234.
- A rule that's only extended with `=/` is undefined. One that's repeated unchanged is no problem.
- A definition with no blank on either side of its `=` is a *sample* if the draft has a definition of
  that name with a blank beside its `=`, earlier or later. A line's end isn't a blank, and a `=/`
  counts as neither. A sample's text is shown with the rule, but it adds nothing to the rule's
  examples, first characters, diagram, links or literals, and doesn't set its line or spelling. It's
  listed as a problem of the rule, unless it can be read and repeats the rule unchanged.
- A rule is unreadable if it has an underscore in its name, a count above 2^63 - 1, a value above 32
  bits, or brackets 100 deep. The defined names in an unreadable rule still count as used.
- A `#` list is read as a sender must write it, with a comma between items and optional blanks.
- A draft that can't be read, or has no rules, gives a message and exit code 1. So does a web page,
  which is a file that begins with `<!DOCTYPE html` or `<html`, in any case, after any byte order
  mark, white space or `<!-- -->` comments. Its message says to use the draft's text or XML.

Examples and first characters:
- Undefined names, prose and unreadable rules are *gaps*. An example is marked "shortest known" if a
  gap might allow a shorter one. A rule that can't avoid a gap gets an outline in place of an example.
- First characters take each gap for some text that isn't empty, and name the gaps that can come
  first. If empty gaps would allow more characters, those are shown too.
- A rule is endless if it couldn't finish whatever its gaps stood for. That includes a rule that
  isn't recursive itself, but needs an endless one.
- An endless rule is "held up by" the endless rules in it, except those in a part that can finish.
- Length counts characters, and not the bytes of an encoding. Among the shortest texts, one with
  letters and digits is preferred, and a string keeps the case that it's written in.
- Only the first 1,000 characters of an example are shown, with its whole length. If that would be
  10^18 or more, the rule is only said to be too long. But if a gap might allow less, it gets an
  outline.

Filters:
- A filter ignores case, finds any part of a name or a string, and applies to all of the lists.
- The literal filter looks at a rule's own strings and values. It finds `%d71.69.84` by `get`, or by
  how its numbers begin, as in `%d71` or `%x47`. In an unreadable rule, only what's written is found.
