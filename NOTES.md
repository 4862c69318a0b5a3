# Notes

## Open questions
- The spec doesn't name a notation. Drafts of protocols use ABNF, so that's what is read.
- What should an undefined name, or prose such as `<see RFC 3986>`, stand for? Nothing is guessed.
  No example goes through one, and a rule isn't called endless because of one.
- Is a draft's top rule unused? A draft doesn't say which rule is its top, so it's listed with the
  other rules that no other rule mentions.

## Rules that must always hold
1. Every example really follows its rule or alternative.
2. No shorter text follows it.
3. A rule that can never finish expanding is reported and has no example, and no other rule is
   reported as endless.
4. A rule's first characters are exactly those that a text following it can begin with, even after
   leading parts that can be empty.
5. Links go both ways: a rule is shown as using another exactly when that one is shown as used by it.
6. A rule that can't be read is reported with its line, and the rest of the draft can still be
   browsed.
