# Notes

## Rules that must always hold
Rules 1 to 5 hold across documents, as they do within one. Where a known limit falls short of a rule, the
rule stands, and names the group in [README.md's limits](README.md#limits-of-reading). Any of those limits
can make rules 1 to 4 false of a rule as its draft meant it.

1. Every example really follows its rule or alternative.
2. No shorter text follows it, except that the empty text is shorter than a second example.
3. A rule that can never finish expanding is reported and has no example, and no other rule is
   reported as endless.
4. A rule's first characters are exactly those that a text following it can begin with, even after
   leading parts that can be empty.
5. Links go both ways: a rule is shown as using another exactly when that one is shown as used by it.
6. A rule that can't be read is reported with its line, and the rest of the draft can still be
   browsed.
7. A diagram's tracks say just what its rule says, at any width.
8. A line of ABNF straight under a rule joins it, begins another, or is reported with its number. For
   the limits, see "A rule is cut short".
9. Adding a sample between rules changes no example, first character or link of any rule. For the limits,
   see "Other text is read as a rule" and "A name means the wrong rule".
10. A rule means what its own document says. Another document's rule of the same name changes
    nothing, except by an import or a `=/`. For the limits, see "A name means the wrong rule".
11. The order of the cited documents changes no example's length, no first character and no link.
12. A repeat that doesn't touch what it repeats makes its rule unreadable. That's so if a blank, a comment
    or a line's end follows its number, `*` or `#`. Each line with one is reported, even after another
    mistake in the rule.
13. Adding front matter, or a block of code that's marked as another language, changes no rule's
    example, first characters or links. For the limits, see those on fences in "A rule is missed" and
    "Other text is read as a rule".
14. Two different `=` definitions of a name both count, and the later is reported, even if they differ
    only in case or one imports a core rule. One that's repeated unchanged is no problem.

## Other rules
What's read:
- A draft that can't be read, or has no rules, gives a message and exit code 1. So does a web page,
  which is a file that begins with `<!DOCTYPE html` or `<html`, in any case, after any byte order
  mark, white space or `<!-- -->` comments. Its message says to use the draft's text or XML.
- If a file's first line that isn't blank, after any byte order mark, is just `%%%` or `+++`, all
  through the next line that's just the same mark is *front matter*, and is left out. Trailing blanks
  don't matter. If there's no such line, nothing is left out. Lines keep their numbers.
- In XML only `<sourcecode>` and `<artwork>` are read. Character references, such as `&#60;`, are
  decoded, and tags inside code are skipped.
- A block's language is the first word after its backticks or tildes, ignoring a `{` or `.` before it. A
  block can also open straight after a list item's marker: `-`, `*`, `+`, or a number with `.` or `)`,
  and then a blank. Tildes with several words after them open a block only if those have a `=` or a
  `{`, and no second run of tildes.
- Code is read if it has no language or XML type, or one that has `abnf` in it, begins with `bnf`, or is
  `text`, `txt`, `plaintext`, `inline` or `text/plain`. A type such as `text/javascript` goes by its second
  half. So `bnf` is read, but `ebnf` and `rbnf` are other languages.
- Code is *marked as ABNF* if its language or type begins with `abnf`, in any case. Such a block that isn't
  closed lasts until the next one that has a language, or to the end of the file.
- A page's footer ends in `[Page 4]`, in any case. The first line after it that isn't blank is the
  header, whatever it says, if it has a letter or digit in the first column and begins no rule. After
  a footer or a form feed, so is a line that ends in a month and year, or begins with `RFC`,
  `Internet-Draft` or `draft-`. Any other header is read as text.

Where a rule begins and ends:
- Any line that begins `name =` or `name =/` starts a rule. `3gpp-id = x`, `a := x` and `a ::= x` are
  passed over, so such a name shows up as undefined at most.
- A rule goes on over page breaks, and over lines that are indented further or begin with `/`, `)` or
  `]`. No-break spaces count as indent. It ends with its element or its fence.
- After blank lines and any comments among them, a rule goes on at any line whose first word is `/`.
  Another line has to be indented further than the rule, and to follow an unfinished rule, begin with `/`,
  `)` or `]`, be indented past the rule's `=` and the one space that may follow it, or be in code that's
  marked as ABNF.
- After a blank line or at the top of a page, English ends a finished rule however far it's indented,
  even in code that's marked as ABNF. That's a caption such as `Figure 1`, or a paragraph that begins with
  a letter and has a word ending in `.` or `:` outside of any string, `< >` or comment. Indented text
  that's in doubt, such as a caption with no number, stays with the rule above.
- A line that follows a rule with no blank line or page break between, isn't indented further and
  begins no rule, makes the rule unreadable if it has only ABNF's names, strings, values, prose,
  counts, brackets, slashes and comments. It's shown with the rule, as are further such lines, and
  their names count. The problem gives the first one's number, after any earlier mistake's. English,
  `<CODE ENDS>`, a name whose `=` follows a blank line, and any other text just end the rule.
- A paragraph doesn't go on past a fence, `<CODE ENDS>` or a line that's just a full stop.

What a definition means:
- The notation is ABNF: RFC 5234, with `%s` and `%i` from RFC 7405 and `#` lists from RFC 9110. A list has
  a comma between its items, with optional blanks, as a sender writes it.
- A rule is unreadable if it has an underscore in its name, a count above 2^63 - 1, a value above 32
  bits, or brackets 100 deep. The defined names in an unreadable rule still count as used.
- Names ignore case. The core rules are supplied where they're used and not defined, or are imported by
  prose that cites RFC 5234, even if that's a given document. All documents share them.
- Any other `=` on a core name makes a rule of the document's own, so the draft's `cr` and the core CR can
  both be listed. An import beside it is an alternative that links to the core rule. Imports of a core
  rule are all alike, whatever their words, but differ from a definition that spells it out.
- A rule that's only extended with `=/` is undefined, unless it's core or imported by name.
- A definition with no blank on either side of its `=` is a *sample* if its document has a definition of
  that name with a blank beside its `=`, earlier or later. A line's end isn't a blank, and a `=/`
  counts as neither. A sample's text is shown with the rule, but it's no part of the rule's diagram or
  literals, and doesn't set its line or spelling. It's listed as a problem of the rule, unless it can be
  read and repeats the rule unchanged.
- A rule is unused if no other rule mentions it, so a draft's top rule is listed. Rules that only use
  each other aren't.

Cited documents:
- A label is a letter and then letters, digits, `-` or `.`, and ignores case. A malformed argument or a
  repeated label gives exit code 2, before any file is read. Each file is read alone, and refused as a
  draft is. If there are several, the message names it.
- Each document keeps its own names, even undefined ones. A cited rule is shown with its document's
  first label, as `URI:host`, in diagrams and alternatives too. Cited documents import from each other,
  but never from the draft.
- An *import by prose* is a `=` definition that's just one prose, which cites a given label as `[URI]`,
  or a label like RFC3986 by the whole words `RFC3986` or `RFC 3986`. Words that are joined by `-` or
  `_` are one word. The first citation counts.
- It stands for the rule that's named by its first word, if that comes before the citation, and a comma
  follows it or the document has a `=` for it. Punctuation around the word is ignored. Otherwise it
  stands for the rule of its own name. If the document has no `=` for that, the prose stays a gap and is
  a problem, at the first line that has it. Prose that would stand for its own rule is just a gap.
- A name that a document uses or extends, that it has no `=` for and that isn't core, is *imported by
  name* from the one cited document that defines it. One isn't counted if all that it says of the name
  is to import the same name by prose from another, but it is if it also extends the name. If several
  remain, the name is undefined, and has a problem at the first definition that mentions it. The names
  in an unreadable rule are imported too.
- A `=/` on a core name, or one that's imported by name, adds to that rule for all of its users, so a
  cited document's changes a core rule for the draft too. The rule's own alternatives come first, then
  the draft's, and then those of the cited documents as they were given, even if they repeat another
  document's.
- Cited rules are never listed as unused. They come after the draft's own, each document's in its order,
  and before the other core rules.
- A problem's line is in its rule's own document, unless it says otherwise, as in "line 3 of the draft".

Examples, beyond what README.md gives as proved:
- An endless rule is "held up by" the endless rules in it, except those in a part that can finish.
- Length counts characters, and not the bytes of an encoding. Among the shortest texts, one with
  letters and digits is preferred, and a string keeps the case that it's written in.
- A second example is shown wherever its empty one is, and is chosen, written and cut short like any
  other. So `a = [ missing ]` shows `"" (empty), or else in outline: <missing>`. "Its length" and the
  remarks under it are about the first.

Filters:
- A filter ignores case, finds any part of a name or a string, and applies to all of the lists.
- The literal filter looks at a rule's own strings and values. It finds `%d71.69.84` by `get`, or by
  how its numbers begin, as in `%d71` or `%x47`. In an unreadable rule, only what's written is found.
