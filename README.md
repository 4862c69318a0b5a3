# Protocol Grammar Browser

Explores the ABNF rules in a draft standard, in the terminal. It reads a draft as plain text, XML or
Markdown, or a file of bare ABNF. Each rule has a track diagram, a shortest example for it and for
each alternative, its possible first characters, and links to the rules that it uses and that use it.
Undefined, unused, endless and faulty rules have lists of their own.

    stet build
    tmp/main examples/draft-parcel-locker.txt

Type `/term` and press Enter, and the page begins:

     Shortest example  "age>0"
     Its length        5 characters
     First characters  "!" "(" "A" "S" "a" "s"
     Used by           filter
     Uses              filter size number

     ●─┬───────┬──┬─ "(" ── filter ── ")" ─┬─●
       ╰─ "!" ─╯  ├─ "size:" ── size ──────┤
                  ╰─ "age>" ── number ─────╯

Read a diagram from left to right. Alternatives branch off below the track, and a repeat loops back
above it. Examples are quoted with C's escapes, such as `\r\n`.

| Key | In the lists | On a rule's page |
|-|-|-|
| ↑ ↓ PgUp PgDn Home End | Select a rule | Scroll |
| ← → Tab Shift-Tab | Change list, as 1 to 5 do | Select a link |
| Enter | Open the rule | Follow the link |
| Esc | Clear the filter | Go back, as Backspace does |
| `/` | Filter by name | |
| `"` | Filter by literal text | |
| `l` | | Return to the lists |
| `<` `>` | | Scroll a wide diagram sideways |
| `q` | Quit | Quit |

## What's proved
A draft's rules are translated into a network of choices, sequences and repeats. src/network.stet
says what it means for a text to follow one of those. For every network, it's proved that:
- An example follows its rule or alternative, and no shorter text does. The length that's kept for it
  is exact, and so are the characters that are kept, up to the first 1,000.
- A rule or an alternative is found to be endless exactly when it has no finite expansion, and then
  it gets no example.
- The first characters that are found are exactly those that some text following the rule begins with.

## What's only tested
- Finding the rules in a draft, parsing them and translating them into the network, including what
  stands in for undefined names and prose. Random grammars go all that way, and their examples and
  first characters are compared with those of a slow model (src/model.tests).
- The links, the lists, the filters, the diagrams, the keys, and how results are written on the screen.
- That the searches end, and their speed. Drafts of 50,000 lines open in a second or two.

## The code
| In src/ | Job |
|-|-|
| markup, draft, abnf, expression, grammar | From a draft's text to linked rules |
| translation, network, example, shortest, first, catalog | From rules to examples and first characters, with lemmas in proofs/ |
| span, wording, canvas, diagram, page | From those to rows of text |
| listing, reader, view, main | The lists, the open rule, the keys and the terminal |
