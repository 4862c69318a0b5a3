# Protocol Grammar Browser

Explores the ABNF rules in a draft standard, in the terminal. It reads a draft as plain text, XML or
Markdown, or a file of bare ABNF. Each rule has a track diagram, a shortest example for it and for
each alternative, its possible first characters, and links to the rules that it uses and that use it.
Undefined, unused, endless and faulty rules have lists of their own.

    stet build
    tmp/main examples/draft-parcel-locker.txt

Type `/term` and press Enter, and the page begins:

     Shortest example  "age>0"
     Its length        5 characters
     First characters  "!" "(" "A" "S" "a" "s"
     Used by           filter
     Uses              filter size number

     ●─┬───────┬──┬─ "(" ── filter ── ")" ─┬─●
       ╰─ "!" ─╯  ├─ "size:" ── size ──────┤
                  ╰─ "age>" ── number ─────╯

Read a diagram from left to right. Alternatives branch off below the track, and a repeat loops back
above it. Examples are quoted with escapes such as `\r\n`, `\x7F` and `\u{100}`. Unlike in C, `\x`
always takes just two digits.

| Key | In the lists | On a rule's page |
|-|-|-|
| ↑ ↓ PgUp PgDn Home End | Select a rule | Scroll |
| ← → Tab Shift-Tab | Change list, as 1 to 5 do | Select a link |
| Enter | Open the rule | Follow the link |
| Esc | Clear the filter | Go back, as Backspace does |
| `/` | Filter by name | |
| `"` | Filter by literal text | |
| `l` | | Return to the lists |
| `<` `>` | | Scroll a wide diagram sideways |
| `q` | Quit | Quit |

## Limits of reading
A draft doesn't mark which of its lines are grammar, so they're told by their shape. NOTES.md has the
exact rules.
- A line such as `realm="x"` is taken for a sample only if it has no blank beside its `=`, and another
  definition of that name does. Any other sample of a rule's shape is read as a rule.
- In plain text, a picture's `x = 1` is read as a rule, and an indented picture can be read as part of
  the rule above it. In XML, `<artwork type="ascii-art">` isn't read, even if it holds ABNF.
- A web page is refused, so use the draft's text or XML. One that doesn't begin with `<!DOCTYPE html`
  or `<html` isn't known for one.
- `~~~ word` opens a block of Markdown even in plain text, and hides any rules up to a later `~~~`.

## What's proved
The proofs start from a draft's rules once they've been found, parsed and gathered by name, and end at
the results that are handed to the screen. src/meaning.stet says what it means for a text to follow
such a rule. Undefined names, prose and unreadable rules are *gaps*, as NOTES.md explains. For every
grammar, and for each of its rules and listed alternatives:
- An example follows it without going through a gap, and no shorter text does. The example's length
  is exact, and so are its first 1,000 characters, which are all that's shown.
- It gets an example whenever there's one of fewer than 10^18 characters. That's marked "shortest
  known" exactly when empty gaps would allow a shorter text.
- It's called endless exactly when no text follows it, even with its gaps empty. It's called too long
  exactly when there are such texts, and all have 10^18 characters or more.
- Otherwise it gets an outline, which follows it with a placeholder for each gap.

And for each rule:
- Its name, in any case, leads to it and to no other rule.
- Its first characters, and the gaps that it can begin with, are exactly those that a text following
  it can begin with, if each gap is a placeholder. So are those for when the gaps are empty.
- It's among the users of a rule exactly when that rule is among those it uses. Which names it uses is
  only tested.

The searches for examples and first characters are proved to end. The program isn't proved never to
panic: indexes and sums are checked as it runs, as is that each name and placeholder can be looked up.

The claims are in src/catalog.stet and src/grammar.stet. Most are about three networks of choices,
sequences and repeats, one for each way to take the gaps. Those on the Catalog type say that each
network allows just the texts that the rules do.

## What's only tested
| What | How, beside fixed cases | In src/ |
|-|-|-|
| Finding and parsing the rules | Random rules are laid out among prose, captions, comments and page breaks with any header, as plain text, Markdown and XML, and have to be read back the same | layout.tests |
| Reporting a rule that can't be read | One of those rules is broken, or has a line that isn't indented, and that line has to be reported | layout.tests |
| Telling samples from definitions | Samples are put between random rules, and have to be reported and to change nothing else | samples.tests |
| Refusing a web page | The program is run on files that begin in random ways | main.tests |
| Gathering `=` and `=/`, listing nested alternatives, the list of endless rules and what holds them up | Random grammars, with and without gaps, go from text to results, which are compared with a slow model's | model.tests |
| The links on a page, and the lists of undefined and unused rules | They're compared with the names that were written in a random draft | links.tests |
| Diagrams | Random rules are read back by following the tracks | tracks.tests |
| How examples and characters are written | Random ones are read back | wording.tests |
| The literal filter | Random literals are looked for as they were written | listing.tests |
| The core rules, the name filter, the rest of a page and the keys | Random keys are pressed, but only fixed cases check what's shown | the other tests |

No test uses a whole real RFC.

## Large drafts
Time and memory go by how much grammar a draft has, and above all by the letters in its strings.
test/large.stet opens drafts of 50,000 rules. These were measured by hand:

| Draft | Opens in | Memory |
|-|-|-|
| 50,000 lines, mostly prose, with 2,000 rules | 0.3 s | 55 MB |
| A chain of 50,000 rules like `r1 = "a" r2 / "b" r2` | 1 s | 210 MB |
| 50,000 rules, each with two keywords and six names | 6 to 8 s | 1.2 GB |

## The code
| In src/ | Job |
|-|-|
| markup, draft, abnf, tokens, expression, grammar | From a draft's text to linked rules |
| meaning | What those rules mean, for claims |
| translation, network, example, shortest, first, catalog | From rules to examples and first characters, with lemmas in proofs/ |
| span, wording, canvas, diagram, page | From those to rows of text |
| listing, reader, view, main | The lists, the open rule, the keys and the terminal |
