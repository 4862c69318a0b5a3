// Opens a rule in the built program, and follows a link.
import ./running { browse }

fn main() {
  browse("greeting = \"HELLO\" CRLF\n", [
    ("", "greeting"),
    ("\r", `●─ "HELLO" ── CRLF ─●`),
    ("\r", "CRLF (core rule of RFC 5234) ‹ greeting"),
  ])
}
