# Protocol Grammar Browser

This program helps a reviewer check the grammar in a draft standard. It finds the draft's ABNF rules, and
lets you browse them in the terminal. The draft can be plain text, XML, Markdown or a file of bare ABNF.

Each rule has a page with a track diagram, a shortest example for it and for each alternative, its
possible first characters, and links to the rules that it uses and that use it. Undefined, unused,
endless and faulty rules have lists of their own. RFC 5234's *core rules*, such as DIGIT, are built in.

To try it, build it and open the draft in examples/:

    stet build
    tmp/main examples/draft-parcel-locker.txt

Type `/term` and press Enter, and the page begins:

     Shortest example  "age>0"
     Its length        5 characters
     First characters  "!" "(" "A" "S" "a" "s"
     Used by           filter
     Uses              filter size number

     ●─┬───────┬──┬─ "(" ── filter ── ")" ─┬─●
       ╰─ "!" ─╯  ├─ "size:" ── size ──────┤
                  ╰─ "age>" ── number ─────╯

Read a diagram from left to right. Alternatives branch off below the track, and a repeat loops back
above it. Examples are quoted with escapes such as `\r\n`, `\x7F` and `\u{100}`. Unlike in C, `\x`
always takes just two digits.

An empty example is followed by a second, the shortest that isn't empty, if there is one. With
`method = "GET" / "POST"`, the page of `Allow = #method` begins:

     Shortest example  "" (empty), or else "GET"
     Its length        0 characters

A rule that can't avoid an undefined name or some prose gets an *outline* in place of an example, such as
`"GET " <uri>`.

These are the keys:

| Key | In the lists | On a rule's page |
|-|-|-|
| ↑ ↓ PgUp PgDn Home End | Select a rule | Scroll |
| ← → Tab Shift-Tab | Change list, as 1 to 5 do | Select a link |
| Enter | Open the rule | Follow the link |
| Esc | Clear the filter | Go back, as Backspace does |
| `/` | Filter by name | |
| `"` | Filter by literal text | |
| `l` | | Return to the lists |
| `<` `>` | | Scroll a wide diagram sideways |
| `q` | Quit | Quit |

## Cited documents
To follow a draft's rules into the documents that it cites, give each after the draft with the label
that it's cited by, as in `URI=rfc3986.txt`, or `URI,RFC3986=rfc3986.txt` if it has several.

    tmp/main examples/draft-parcel-locker.txt RFC5322=examples/mail-addresses.txt

The draft's `mailbox = <addr-spec, see [RFC5322], Section 3.4.1>` now *imports* that document's rule.
Type `/mailbox` and press Enter:

     Shortest example  "0@0"
     Its length        3 characters
     First characters  "\"" "+" "-" "0"-"9" "A"-"Z" "_" "a"-"z"
     Used by           contact
     Uses              RFC5322:addr-spec

     ●─ RFC5322:addr-spec ─●

A name that a document uses or extends, but doesn't define, means the rule of the one cited document
that does. Otherwise each keeps its own names, so `quoted` and `RFC5322:quoted` are different rules.
Only the cited rules that the draft extends or reaches are shown.

## Limits of reading
A draft seldom marks which of its lines are grammar, so the program tells them by their shape, and it
can be wrong. **Each limit in these four groups can give a wrong example with no warning,** including
the three that are marked as known bugs. A rule's page ends with the lines that were read for it, so
compare those with the draft. NOTES.md has the exact rules.

### A rule is missed
- **Known bug:** a fence that's shown inside another Markdown block, such as ```` ```json ```` between two
  lines of `~~~`, can hide the next block.
- Fences count in plain text too, so a picture's `~~~ cloud` hides any rules up to a later `~~~`.
- ABNF is left out if it's marked as something else, such as `ebnf`, `ascii-art` or `application/abnf`.
- Rules aren't found in a Markdown quote, or in a file that XML includes by `src="x.abnf"`.
- A definition is lost after a byte order mark in the middle of a file, as where two files were joined.

### A rule is cut short
- **Known bug:** a later line of a rule is lost if its comment ends in two spaces and `[page 4]`, since it's
  taken for a page's footer.
- Unless its code is marked as `abnf`, a blank line can end a rule, since what follows could be a sample.
  The rule goes on if it's unfinished, or if the next line begins with `/` or is indented past the `=`.
- An unindented line is usually reported. But it just ends the rule if a sentence is straight under it,
  or if it has a second slip, such as a `|`, curly quotes or a `=/` with no name.
- A page's header with no date can end a rule, if it follows a form feed with no footer.
- A line isn't seen to be indented by em spaces, ideographic spaces or Latin-1's no-break spaces.

### Other text is read as a rule
- **Known bug:** an XML draft's own entities aren't expanded, so `"&ver;"` is read as those five characters.
- Prose, pictures and pseudocode such as `x = 1` are read as rules, in cited documents too. So are rules
  in Markdown's `<!-- -->` comments.
- A line such as `realm="x"` is set aside as a sample only if it has no blank beside its `=`, and another
  definition of that name in its document does. A cookie's `Path=/docs` is read as a `=/`.
- An indented picture can join the rule above it. After a page break, so can an indented sample, or a
  line that begins with a path such as `/docs`.
- Code in another language is read if its fence is never closed, and then so is all the code after it.
- The code under `~~~ python linenos` is read, since those tildes look like a picture's `~~~ radio link`.
- A web page is refused only if it begins with `<!DOCTYPE html` or `<html`. Any other is read with its
  markup, so use the draft's text or XML.

### A name means the wrong rule
- A name whose rule was missed can mean a core or a cited rule, so that `char` becomes the core CHAR.
- A sample can replace a core or a cited rule, as `sp=reject` replaces SP.
- A core rule wins over a cited one of the same name, such as JSON's `char`.
- Only an import's first word and its first citation are read. So a section number or an exception is
  ignored, and `addr-spec = <from [RFC5322]>` imports that document's rule `from`.
- Any prose with `5234` in it makes a core name the core rule, so `char = <DIGIT, see [RFC5234]>` is CHAR.
- If the draft imports a rule by prose and extends it with `=/`, the cited document's own rules don't
  get the extension.

## Other limits
- A `#` list can have empty items, which a sender mustn't write. So `#["foo"]` has the second example `","`.
- An unreadable rule isn't linked to the core rules that it names, unless its document defines or
  extends them.
- A draft can't be piped in, since the keys come from standard input.

## What's proved
The proofs are about the rules as the program read them. Finding and parsing them is only tested, as is
which rule a name or an import means. So a rule that's misread can get a wrong example with no warning.
Writing the results on the screen is only tested too, including the diagrams, the filters and the
alternative that's printed above each example.

Undefined names, unreadable rules and prose that imports nothing are *gaps*. For each rule and each
listed alternative, in the draft or in a cited document:
- Its example follows it without using a gap, and no shorter text does. The example's length is exact,
  and so are its first 1,000 characters, which are all that's shown.
- It gets an example whenever there's one of fewer than 10^18 characters. That's marked "shortest
  known" exactly when a shorter text would follow if gaps could be empty.
- It's called endless exactly when no text follows it, even if gaps can be empty. It's called too long
  exactly when there are such texts, and all have 10^18 characters or more.
- If it has no example, and is neither endless nor too long, it gets an outline. That follows it, with a
  placeholder such as `<missing>` for each gap.
- It gets a second exactly when its example is empty and some other text follows it, even by using a
  gap. The second is an example, an outline or too long by the rules above, counting only the texts that
  aren't empty. In judging how short those might be, a gap counts as empty or as one character.

And for each rule:
- Its first characters, and the gaps that can come first, are exactly those that a text following it can
  begin with, if no gap is empty. The characters that are given for when gaps can be empty are exact too.
- It's among the users of a rule exactly when that rule is among those it uses. Which names it uses is
  only tested.
- Looking up its name, in upper or lower case, finds it and no other rule. A core rule whose name the
  draft has taken is kept under a hidden name.

The searches for examples and first characters are proved to end. The program isn't proved never to
panic: indexes and sums are checked as it runs, as is that each name and placeholder can be looked up.

The main claims are in src/catalog.stet and src/grammar.stet, and src/meaning.stet says what it means
for a text to follow a rule.

## What's only tested
These jobs have tests and no proofs. `stet test --scripts` runs the tests, and `stet prove` checks the
proofs above.

| What | How, beside fixed cases | In src/ |
|-|-|-|
| Finding and parsing the rules | Random rules are laid out among prose, captions, comments and page breaks with any header, as plain text, Markdown and XML, and have to be read back the same | layout.tests |
| Going on after a blank line | Code that's marked as ABNF is mixed with code that isn't, and only its rules may go on | layout.tests |
| Leaving out front matter and other languages' code | They're marked in random ways, filled with rules and fences, and added to random drafts, which have to be read back the same | layout.tests |
| Reporting a rule that can't be read | One of those rules is broken, or has a line that isn't indented, and that line has to be reported | layout.tests |
| Reporting a misplaced repeat | Blanks, comments and line ends are put after random repeats, and just those lines have to be reported | layout.tests |
| Telling samples from definitions | Samples are put between random rules, and have to be reported and to change nothing else | samples.tests |
| Refusing a web page | The program is run on files that begin in random ways | main.tests |
| Gathering `=` and `=/`, listing nested alternatives, the list of endless rules and what holds them up | Random grammars, with and without gaps, go from text to results, which are compared with a slow model's | model.tests |
| The links on a page, and the lists of undefined and unused rules | They're compared with the names that were written in a random draft | links.tests |
| What a name or an import means, which cited rules are shown, and that the documents' order doesn't matter | Random documents, in different orders, are compared with one draft that a slow model merges from them | merging.tests |
| That different definitions all count and are reported | One name is imported and defined in random orders | merging.tests |
| The forms of a citation, the arguments, and which document a line is shown under | Only fixed cases check the answers | citation.tests, main.tests, imports.tests |
| Diagrams | Random rules are read back by following the tracks | tracks.tests |
| That a second example breaks ties as a first does | A random rule is made optional, and what it showed has to become its second | wording.tests |
| How examples and characters are written | Random ones are read back | wording.tests |
| The literal filter | Random literals are looked for as they were written | listing.tests |
| The core rules, the name filter, the rest of a page and the keys | Random keys are pressed, but only fixed cases check what's shown | the other tests |

No test uses a whole real RFC.

## Large drafts
Time and memory go by how much grammar a draft has, and above all by the letters in its strings.
test/large.stet opens drafts of 50,000 rules. These were measured by hand:

| Draft | Opens in | Memory |
|-|-|-|
| 50,000 lines, mostly prose, with 2,000 rules | 0.3 s | 55 MB |
| A chain of 50,000 rules like `r1 = "a" r2 / "b" r2` | 1 s | 230 MB |
| 50,000 rules, each with two keywords and six names | 7 to 11 s | 1.2 GB |
| A chain of 100,000 imports between two cited documents | 1.3 s | 210 MB |

## The code
| In src/ | Job |
|-|-|
| markup, markup/, passage | From one document's text to the passages that may hold rules |
| page_breaks, syntax, definition, draft | From passages to the lines of each definition |
| abnf, tokens, expression, document | From definitions to what the document says of each name |
| citation, imports, grammar | From all the documents to linked rules |
| meaning | What those rules mean, for claims |
| translation, network, example, shortest, first, catalog | From rules to examples and first characters, with lemmas in proofs/ |
| span, wording, canvas, diagram, page | From those to rows of text |
| listing, reader, view, main | The lists, the open rule, the keys and the terminal |

The tests share a few helpers. fixtures.tests reads a draft, onscreen.tests reads the lists and pages,
drawn.tests draws random rules, and layout/ writes whole drafts of them.
