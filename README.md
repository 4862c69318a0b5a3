# Protocol Grammar Browser

Explores the ABNF rules in a draft standard, in the terminal. It reads a draft as plain text, XML or
Markdown, or a file of bare ABNF. Each rule has a track diagram, a shortest example for it and for
each alternative, its possible first characters, and links to the rules that it uses and that use it.
Undefined, unused, endless and faulty rules have lists of their own.

    stet build
    tmp/main examples/draft-parcel-locker.txt

Type `/term` and press Enter, and the page begins:

     Shortest example  "age>0"
     Its length        5 characters
     First characters  "!" "(" "A" "S" "a" "s"
     Used by           filter
     Uses              filter size number

     ●─┬───────┬──┬─ "(" ── filter ── ")" ─┬─●
       ╰─ "!" ─╯  ├─ "size:" ── size ──────┤
                  ╰─ "age>" ── number ─────╯

Read a diagram from left to right. Alternatives branch off below the track, and a repeat loops back
above it. Examples are quoted with escapes such as `\r\n`, `\x7F` and `\u{100}`. Unlike in C, `\x`
always takes just two digits.

An empty example is followed by a second, the shortest that isn't empty, if there is one. With
`method = "GET" / "POST"`, the page of `Allow = #method` begins:

     Shortest example  "" (empty), or else "GET"
     Its length        0 characters

| Key | In the lists | On a rule's page |
|-|-|-|
| ↑ ↓ PgUp PgDn Home End | Select a rule | Scroll |
| ← → Tab Shift-Tab | Change list, as 1 to 5 do | Select a link |
| Enter | Open the rule | Follow the link |
| Esc | Clear the filter | Go back, as Backspace does |
| `/` | Filter by name | |
| `"` | Filter by literal text | |
| `l` | | Return to the lists |
| `<` `>` | | Scroll a wide diagram sideways |
| `q` | Quit | Quit |

## Cited documents
To follow a draft's rules into the documents that it cites, give each after the draft with the label
that it's cited by, as in `URI=rfc3986.txt`, or `URI,RFC3986=rfc3986.txt` if it has several.

    tmp/main examples/draft-parcel-locker.txt RFC5322=examples/mail-addresses.txt

The draft's `mailbox = <addr-spec, see [RFC5322], Section 3.4.1>` is no longer a gap. Type `/mailbox`
and press Enter:

     Shortest example  "0@0"
     Its length        3 characters
     First characters  "\"" "+" "-" "0"-"9" "A"-"Z" "_" "a"-"z"
     Used by           contact
     Uses              RFC5322:addr-spec

     ●─ RFC5322:addr-spec ─●

A name that a document uses or extends, but doesn't define, means the rule of the one cited document
that does. Otherwise each keeps its own names, so `quoted` and `RFC5322:quoted` are different rules.
Only the cited rules that the draft extends or reaches are shown.

## Limits of reading
A draft doesn't mark which of its lines are grammar, so they're told by their shape. NOTES.md has the
exact rules.
- A line such as `realm="x"` is taken for a sample only if it has no blank beside its `=`, and another
  definition of that name does. Any other sample of a rule's shape is read as a rule.
- In plain text, a picture's `x = 1` is read as a rule, and an indented picture can be read as part of
  the rule above it. In XML, `<artwork type="ascii-art">` isn't read, even if it holds ABNF.
- Unless its code is marked as `abnf`, a blank line can cut a finished rule short with no warning, since
  what follows could be a sample. The rule goes on if that begins with `/`, or is indented past its `=`.
- An unindented line with a sentence straight under it is taken for English, even if it's ABNF such as
  `SP version CRLF`. It ends the rule above with no warning.
- An import is a `=` definition that's just one prose. Only its first word and its first citation are
  read, so its other words, such as a section number or an exception, are ignored.
- A web page is refused, so use the draft's text or XML. One that doesn't begin with `<!DOCTYPE html`
  or `<html` isn't known for one.
- `~~~ word` opens a block of Markdown even in plain text, and hides any rules up to a later `~~~`.
- Tildes with several words after them open a block only if those have a `=` or a `{`. So a picture's
  `~~~ radio link` hides nothing, but the code under `~~~ python linenos` is read as rules.
- Code that's marked `ebnf` is left out as another language, even if it holds ABNF.
- Code in another language is left out only if its fence is closed.

## What's proved
The proofs are about the rules as the program read them. Finding and parsing them is only tested, as is
which rule a name or an import means. So a rule that's misread can get a wrong example with no warning.
Writing the results on the screen is only tested too, including the diagrams, the filters and the
alternative that's printed above each example.

Undefined names, unreadable rules and prose that imports nothing are *gaps*. For each rule and each
listed alternative, in the draft or in a cited document:
- Its example follows it without using a gap, and no shorter text does. The example's length is exact,
  and so are its first 1,000 characters, which are all that's shown.
- It gets an example whenever there's one of fewer than 10^18 characters. That's marked "shortest
  known" exactly when a shorter text would follow if gaps could be empty.
- It's called endless exactly when no text follows it, even if gaps can be empty. It's called too long
  exactly when there are such texts, and all have 10^18 characters or more.
- If it has no example, and is neither endless nor too long, it gets an outline. That follows it, with a
  placeholder such as `<missing>` for each gap.
- It gets a second exactly when its example is empty and some other text follows it, even by using a
  gap. The second is an example, an outline or too long by the rules above, counting only the texts that
  aren't empty. In judging how short those might be, a gap counts as empty or as one character.

And for each rule:
- Its first characters, and the gaps that can come first, are exactly those that a text following it can
  begin with, if no gap is empty. The characters that are given for when gaps can be empty are exact too.
- It's among the users of a rule exactly when that rule is among those it uses. Which names it uses is
  only tested.
- Looking up its name, in upper or lower case, finds it and no other rule. A core rule whose name the
  draft has taken is kept under a hidden name.

The searches for examples and first characters are proved to end. The program isn't proved never to
panic: indexes and sums are checked as it runs, as is that each name and placeholder can be looked up.

The main claims are in src/catalog.stet and src/grammar.stet, and src/meaning.stet says what it means
for a text to follow a rule.

## What's only tested
| What | How, beside fixed cases | In src/ |
|-|-|-|
| Finding and parsing the rules | Random rules are laid out among prose, captions, comments and page breaks with any header, as plain text, Markdown and XML, and have to be read back the same | layout.tests |
| Going on after a blank line | Code that's marked as ABNF is mixed with code that isn't, and only its rules may go on | layout.tests |
| Leaving out front matter and other languages' code | They're marked in random ways, filled with rules and fences, and added to random drafts, which have to be read back the same | layout.tests |
| Reporting a rule that can't be read | One of those rules is broken, or has a line that isn't indented, and that line has to be reported | layout.tests |
| Reporting a misplaced repeat | Blanks, comments and line ends are put after random repeats, and just those lines have to be reported | layout.tests |
| Telling samples from definitions | Samples are put between random rules, and have to be reported and to change nothing else | samples.tests |
| Refusing a web page | The program is run on files that begin in random ways | main.tests |
| Gathering `=` and `=/`, listing nested alternatives, the list of endless rules and what holds them up | Random grammars, with and without gaps, go from text to results, which are compared with a slow model's | model.tests |
| The links on a page, and the lists of undefined and unused rules | They're compared with the names that were written in a random draft | links.tests |
| What a name or an import means, which cited rules are shown, and that the documents' order doesn't matter | Random documents, in different orders, are compared with one draft that a slow model merges from them | merging.tests |
| That different definitions all count and are reported | One name is imported and defined in random orders | merging.tests |
| The forms of a citation, the arguments, and which document a line is shown under | Only fixed cases check the answers | citation.tests, main.tests, imports.tests |
| Diagrams | Random rules are read back by following the tracks | tracks.tests |
| That a second example breaks ties as a first does | A random rule is made optional, and what it showed has to become its second | wording.tests |
| How examples and characters are written | Random ones are read back | wording.tests |
| The literal filter | Random literals are looked for as they were written | listing.tests |
| The core rules, the name filter, the rest of a page and the keys | Random keys are pressed, but only fixed cases check what's shown | the other tests |

No test uses a whole real RFC.

## Large drafts
Time and memory go by how much grammar a draft has, and above all by the letters in its strings.
test/large.stet opens drafts of 50,000 rules. These were measured by hand:

| Draft | Opens in | Memory |
|-|-|-|
| 50,000 lines, mostly prose, with 2,000 rules | 0.3 s | 55 MB |
| A chain of 50,000 rules like `r1 = "a" r2 / "b" r2` | 1 s | 230 MB |
| 50,000 rules, each with two keywords and six names | 7 to 11 s | 1.2 GB |
| A chain of 100,000 imports between two cited documents | 1.3 s | 210 MB |

## The code
| In src/ | Job |
|-|-|
| markup, draft, abnf, tokens, expression, document | From one document's text to its definitions, by name |
| citation, imports, grammar | From all the documents to linked rules |
| meaning | What those rules mean, for claims |
| translation, network, example, shortest, first, catalog | From rules to examples and first characters, with lemmas in proofs/ |
| span, wording, canvas, diagram, page | From those to rows of text |
| listing, reader, view, main | The lists, the open rule, the keys and the terminal |
