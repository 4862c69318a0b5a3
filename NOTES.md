# Notes

## Rules that must always hold
1. Every example really follows its rule or alternative.
2. No shorter text follows it, except that the empty text is shorter than a second example.
3. A rule that can never finish expanding is reported and has no example, and no other rule is
   reported as endless.
4. A rule's first characters are exactly those that a text following it can begin with, even after
   leading parts that can be empty.
5. Links go both ways: a rule is shown as using another exactly when that one is shown as used by it.
6. A rule that can't be read is reported with its line, and the rest of the draft can still be
   browsed.
7. A diagram's tracks say just what its rule says, at any width.
8. A line of ABNF straight under a rule joins it, begins another, or is reported with its number.
9. Adding a sample between rules changes no example, first character or link of any rule.
10. The rules on unindented lines, samples, web pages and headers change nothing in a file of valid
    ABNF that defines each name once by `=`.
11. Rules 1 to 5 hold across documents, as they do within one.
12. A rule means what its own document says. Another document's rule of the same name changes
    nothing, except by an import or a `=/`.
13. The order of the cited documents changes no example's length, no first character and no link.
14. A repeat that doesn't touch what it repeats is always reported, with its line.
15. Adding front matter, or a block of code that's marked as another language, changes no rule's
    example, first characters or links.
16. Two different `=` definitions of a name both count, and the later is reported, whether or not one
    imports a core rule.

## Other rules
Reading a draft:
- The notation is ABNF: RFC 5234, with `%s` and `%i` from RFC 7405 and `#` lists from RFC 9110.
- Any line that begins `name =` or `name =/` starts a rule, so prose of that shape is taken for one.
  In XML only `<sourcecode>` and `<artwork>` are read. There and in Markdown, code that's marked as
  another language is left out. A rule ends with its element or its fence. XML's character
  references, such as `&#60;`, are decoded, and tags inside code are skipped.
- A block's language is the first word after its backticks or tildes, ignoring a `{` or `.` before it. A
  block can also open straight after a list item's marker: `-`, `*`, `+`, or a number with `.` or `)`,
  and then a blank. Tildes with several words after them open a block only if those have a `=` or a
  `{`, and no second run of tildes.
- Code is read if it has no language, or one that has `abnf` in it, begins with `bnf`, or is `text`,
  `txt`, `plaintext`, `inline` or `text/plain`. A type such as `text/javascript` goes by its second half.
  So `bnf` is read, but `ebnf` and `rbnf` are other languages.
- If a file's first line that isn't blank, after any byte order mark, is just `%%%` or `+++`, all
  through the next line that's just the same mark is *front matter*, and is left out. Trailing blanks
  don't matter. If there's no such line, nothing is left out. Lines keep their numbers.
- `<artwork type="ascii-art">` is left out as a picture, so ABNF in one isn't found.
- `my_rule = x` is listed as a problem, and so pseudocode of that shape is too. `3gpp-id = x`,
  `a := x` and `a ::= x` are passed over, so such a name shows up as undefined at most.
- Fences count in plain text too, so a picture's `~~~ word` hides what's between it and a later `~~~`.
- A rule goes on over page breaks, and over lines that are indented further or begin with `/`, `)` or
  `]`. No-break spaces count as indent.
- After a blank line, a rule goes on at any line whose first word is `/`. Another line has to be
  indented further than the rule, and to follow an unfinished rule, begin with `/`, `)` or `]`, or be
  indented past the rule's `=` and the one space that may follow it.
- Code is *marked as ABNF* if its Markdown language or XML type begins with `abnf`, in any case. There,
  a line that's indented further than its rule, and begins no rule, joins it whatever blank lines and
  comments come between, unless it's English. Such a block that isn't closed lasts until the next one
  that has a language, or to the end of the file.
- After a blank line or a page break, English ends a finished rule however far it's indented. That's
  a caption such as `Figure 1`, or a paragraph that begins with a letter and has a word ending in `.`
  or `:` outside of any string, `< >` or comment. Indented text that's in doubt stays with the rule
  above, so a picture or a caption with no number can show up as a problem or as undefined names.
- A line that follows a rule with no blank line or page break between, isn't indented further and
  begins no rule, makes the rule unreadable if it has only ABNF's names, strings, values, prose,
  counts, brackets, slashes and comments. It's shown with the rule, as are further such lines, and
  their names count. The problem gives the first one's number, after any earlier mistake's. English,
  `<CODE ENDS>`, a name whose `=` follows a blank line, and any other text just end the rule.
- A page's footer ends in `[Page 4]`, in any case. The first line after it that isn't blank is the
  header, whatever it says, if it has a letter or digit in the first column and begins no rule. After
  a footer or a form feed, so is a line that ends in a month and year, or begins with `RFC`,
  `Internet-Draft` or `draft-`. Any other header is read as text, so it can cut a rule short.
- Names ignore case. The core rules, such as DIGIT, are supplied where they're used and not defined,
  or are defined as prose that cites RFC 5234, even if that's a given document. All documents share
  them. Any other `=` makes a rule of the document's own, so the draft's `cr` and the core CR can both
  be listed.
- A rule that's only extended with `=/` is undefined, unless it's core or imported by name. One that's
  repeated unchanged is no problem.
- Two different `=` definitions both count, and the second is listed as a problem, even if they
  differ only in case.
- If one of those imports a core rule, the rule is the document's own, and that alternative links to the
  core rule, which is unchanged. Imports of a core rule are all alike, whatever their words, but one
  differs from a definition that spells the core rule out.
- A rule is unused if no other rule mentions it, so a draft's top rule is listed. Rules that only use
  each other aren't.
- A definition with no blank on either side of its `=` is a *sample* if the draft has a definition of
  that name with a blank beside its `=`, earlier or later. A line's end isn't a blank, and a `=/`
  counts as neither. A sample's text is shown with the rule, but it adds nothing to the rule's
  examples, first characters, diagram, links or literals, and doesn't set its line or spelling. It's
  listed as a problem of the rule, unless it can be read and repeats the rule unchanged.
- A rule is unreadable if it has an underscore in its name, a count above 2^63 - 1, a value above 32
  bits, or brackets 100 deep. The defined names in an unreadable rule still count as used.
- It's also unreadable if a blank, a comment or a line's end follows a repeat's number, `*` or `#`.
  Each line with such a repeat is a problem, even after another mistake in the rule.
- A `#` list is read as a sender must write it, with a comma between items and optional blanks.
- A draft that can't be read, or has no rules, gives a message and exit code 1. So does a web page,
  which is a file that begins with `<!DOCTYPE html` or `<html`, in any case, after any byte order
  mark, white space or `<!-- -->` comments. Its message says to use the draft's text or XML.

Cited documents:
- Each is given as `URI=FILE` or `URI,RFC3986=FILE`. A label is a letter and then letters, digits, `-`
  or `.`, and ignores case. A malformed argument or a repeated label gives exit code 2, before any file
  is read. Each file is read alone, and refused as a draft is. If there are several, the message
  names it.
- Each document keeps its own names, even undefined ones. A cited rule is shown with its document's
  first label, as `URI:host`, in diagrams and alternatives too. Cited documents import from each other,
  but never from the draft.
- An *import by prose* is a `=` definition that's just one prose, which cites a given label as `[URI]`,
  or a label like RFC3986 by the whole words `RFC3986` or `RFC 3986`. Words that are joined by `-` or
  `_` are one word. The first citation counts.
- It stands for the rule that's named by its first word, if that comes before the citation, and a comma
  follows it or the document has a `=` for it. Punctuation around the word is ignored. Otherwise it
  stands for the rule of its own name. If the document has no `=` for that, the prose stays a gap and is
  a problem, at the first line that has it. Prose that would stand for its own rule is just a gap.
- A name that a document uses or extends, that it has no `=` for and that isn't core, is *imported by
  name* from the one cited document that defines it. One isn't counted if all that it says of the name
  is to import the same name by prose from another, but it is if it also extends the name. If several
  remain, the name is undefined, and has a problem at the first definition that mentions it. The names
  in an unreadable rule are imported too.
- A `=/` on a core name, or one that's imported by name, adds to that rule for all of its users, so a
  cited document's changes a core rule for the draft too. The rule's own alternatives come first, then
  the draft's, and then those of the cited documents as they were given, even if they repeat another
  document's.
- Only the cited rules that the draft extends or reaches are listed or linked, and never as unused.
  They come after the draft's own, each document's in its order, and before the other core rules.
- A problem's line is in its rule's own document, unless it says otherwise, as in "line 3 of the draft".

Examples and first characters:
- Undefined names, unreadable rules and prose that imports nothing are *gaps*. What one stands for is
  never guessed, so no example goes through it. An example is marked "shortest known" if a gap might
  allow a shorter one. A rule that can't avoid a gap gets an outline in place of an example.
- First characters take each gap for some text that isn't empty, and name the gaps that can come
  first. If empty gaps would allow more characters, those are shown too.
- A rule is endless if it couldn't finish whatever its gaps stood for. That includes a rule that
  isn't recursive itself, but needs an endless one.
- An endless rule is "held up by" the endless rules in it, except those in a part that can finish.
- Length counts characters, and not the bytes of an encoding. Among the shortest texts, one with
  letters and digits is preferred, and a string keeps the case that it's written in.
- Only the first 1,000 characters of an example are shown, with its whole length. If that would be
  10^18 or more, the rule is only said to be too long. But if a gap might allow less, it gets an
  outline.
- Wherever an empty example is shown, it's followed by a *second*, the shortest that isn't empty, as in
  `"" (empty), or else "GET"`. There's none if only the empty text follows the rule or alternative,
  whatever its gaps stand for. "Its length" and the remarks under it are about the first.
- A second is chosen, written and cut short like any example. It too can be an outline, or too long.
  It's marked "shortest known" if a gap might allow a shorter text that isn't empty. So
  `a = [ missing ]` shows `"" (empty), or else in outline: <missing>`.

Filters:
- A filter ignores case, finds any part of a name or a string, and applies to all of the lists.
- The literal filter looks at a rule's own strings and values. It finds `%d71.69.84` by `get`, or by
  how its numbers begin, as in `%d71` or `%x47`. In an unreadable rule, only what's written is found.
