# Protocol Grammar Browser

Explores the ABNF rules in a draft standard, in the terminal.
