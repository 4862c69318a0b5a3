// Gives the built program drafts that are far larger than real ones, each in a different way.
import ./running

const size = 50_000

fn lines(line: fn(Int) -> Text) -> Text { List.filled_by(size, at => line(at)).join("\n") + "\n" }

// Opens the draft's first rule, and expects some text at the top and at the bottom of its page.
fn open_first(title: Str, draft: Str, top: Str, bottom: Str, cited: (Str, Str)? = none) {
  start = Clock.monotonic()
  running.browse(draft, [("", "Rules ("), ("\r", top), ("\x1b[F", bottom)], cited)
  Console.print("{title}: {Clock.monotonic() - start}")
}

fn main() {
  chain = lines(at => "r{at} = r{at + 1} \"x\"")
  open_first("a chain of rules", chain + "r{size} = \"y\"", "and 49,001 more", "1  r0 =")
  open_first("an endless cycle", chain + "r{size} = r0", "never finishes", "1  r0 =")

  choices = lines(at => "r{at} = \"a\" r{at + 1} / \"b\" r{at + 1}")
  open_first("a chain of choices", choices + "r{size} = \"y\"", "and 49,001 more", "1  r0 =")

  doubling = lines(at => "r{at} = r{at + 1} r{at + 1}")
  open_first("rules that double", doubling + "r{size} = \"y\"", "too long to show", "1  r0 =")

  optional = lines(at => "r{at} = [r{at + 1}] *(\"xx\" / r0)") + "r{size} = \"y\""
  open_first("a cycle of optional rules", optional, `(empty), or else "y"`, "1  r0 =")
  listing_all = "a = \"\"\n" + lines(at => "  / r{at}") + optional
  open_first("many empty alternatives", listing_all, `(empty), or else "y"`, "50001  ")

  first = "a = \"x\"\n"
  open_first("many alternatives", first + lines(at => "  / \"{at}\""), `"0"-"9"`, "50001  ")
  open_first("many extensions", first + lines(at => "a =/ \"{at}\""), `"0"-"9"`, "50001  ")
  open_first("many users", first + lines(at => "r{at} = a"), "r0 r1 r2", "1  a =")
  open_first("many undefined names", first + lines(at => "  / n{at}"), "those of <n0>", "50001  ")
  open_first("a long sequence", first + lines(_ => "  [SP] DIGIT"), "and 49,001 more", "50001  ")
  open_first("many unindented lines", first + lines(_ => "SP DIGIT"), "line 2: this", "50001  ")
  open_first("many misplaced repeats", first + lines(_ => "  1* SP"), "line 2: a", "50001  ")
  spread = "```abnf\n" + first + lines(_ => "\n  SP")
  open_first("many blank lines in a rule", spread, "and 49,001 more", "100002  ")
  open_first("many samples", first + lines(at => "a={at}"), "line 2: this", "50001  ")
  open_first("deep brackets", "a = {"*(SP / ".repeat(99)}SP{")".repeat(99)}", "(empty)", ")))")

  by_prose = lines(at => "p{at} = <q{at}, see [Q]>")
  by_name = lines(at => "q{at} = p{at + 1} \"x\"") + "p{size} = \"y\""
  open_first("a chain of imports", "a = p0", "and 49,001 more", "1  a =", (by_prose, by_name))
  extensions = lines(at => "a =/ \"{at}\"")
  open_first("many cited extensions", "a =/ SP", `"0"-"9"`, "50000  a =/", (first, extensions))
  users = first + lines(at => "  / r{at}")
  open_first("many ambiguous names", users, "those of <r0>", "50001  ", (chain, chain))
}
