// Opens a rule in the built program, and follows a link.
import ./running { browse }

fn main() {
  browse("greeting = \"HELLO\" CRLF\n", [
    ("", "greeting"),
    ("\r", `●─ "HELLO" ── CRLF ─●`),
    ("\r", "CRLF (core rule of RFC 5234) ‹ greeting"),
  ])

  // Only a real run is held to the limits on which files can be read.
  browse(
    "top = <x, see [P]>\n",
    [("", `"ab"`), ("\r\r", "P:x ‹ top"), ("", `●─ "a" ── Q:y ─●`)],
    cited: (`x = "a" y`, `y = "b"`),
  )
}
