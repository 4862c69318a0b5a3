// These tests run the real main on a fake terminal. Time is simulated, so waiting takes no time.
import random
import sockets { FakeSignals }
import system { FakeDisk, FakeEnv, FakeLog, FakeStdin, FakeStdout }
import unix { FakeTerminal }
import ./drawn { pick }

fn disk_with_draft() -> FakeDisk {
  var disk = FakeDisk.new()
  disk.files["draft.txt"] = concat(["By Ren", [0xe9], "\n\n   greeting = \"HELLO\" CRLF\n"])
  disk
}

with Env = FakeEnv { vars: Map(), arguments: ["draft.txt"] },
  Fs, Disk = disk_with_draft(),
  Log = FakeLog.new(),
  Signals = FakeSignals.new(),
  Stdin = FakeStdin { input: [], stays_open: true },
  Stdout, Console = FakeStdout.new(),
  Terminal = FakeTerminal.new()

test "q quits, and the terminal is put back" {
  // If the q were lost, the program would rightly keep running.
  run_as_written()
  Stdin.after(2s, "q")
  expect main() == 0 and Terminal.mode is :normal
  expect Stdout.out.contains("greeting")
}

test "Ctrl-C isn't a success" {
  run_as_written()
  Stdin.after(1s, "\x03")
  expect main() == 130
}

test "the terminal is put back after SIGTERM" {
  run_as_written()  // If the signal were lost, the program would rightly keep running.
  Signals.after(1s, :term)
  _ = main()
  expect Terminal.mode is :normal and Signals.exit_signal == :term
}

test "it says so if there's no terminal" {
  Terminal.attached = false
  expect main() == 1 and Log.lines.any(line => line.contains("can't use the terminal"))
}

test "it says so if the draft is missing" {
  Fs.files.clear()
  expect main() == 1 and Log.lines.any(line => line.contains("no such file"))
}

test "it says so if the draft has no rules" {
  Fs.files["draft.txt"] = copy "Only prose.".bytes
  expect main() == 1 and Log.lines.any(line => line.contains("no ABNF rules"))
}

// Runs the program on a file, and quits if it opens.
fn exit_code_for(file: Str) -> u8 {
  run_as_written()
  Fs.files["draft.txt"] = copy file.bytes
  Stdin.after(1s, "q")
  main()
}

test "a draft's web page is refused" {
  expect exit_code_for("<!doctype HTML>\n<pre>\ntag = \"&lt;\"\n</pre>") == 1
  expect Log.lines.any(line => line.contains("use the draft's text or XML"))
  expect Stdout.out.is_empty()
}

test "a rule about HTML is no web page" {
  expect exit_code_for(`page = "<html>"`) == 0 and Stdout.out.contains(`"<html>"`)
}

const preambles: List<Text> = [
  " ",
  "\t",
  "\n",
  "\r\n",
  "\x0c",
  "\u{a0}",
  "<!---->",
  "<!-- <html> -->",
  "<!-- a > b\n<rfc> -->",
]

// How a file may begin, and whether that makes it a web page.
const openings: List<(Text, Bool)> = [
  ("<!DOCTYPE html>", true),
  (`<!DOCTYPE html PUBLIC "-//W3C//DTD XHTML 1.0 Strict//EN">`, true),
  ("<html>", true),
  ("<html\n  lang=\"en\">", true),
  ("", false),
  ("; <html>", false),
  ("Notes on <!DOCTYPE html>", false),
  ("<!DOCTYPE rfc>", false),
  ("<h1>", false),
]

test "a file is refused just if it begins as a web page does" (seed: u64) {
  var rng = random.new(seed), file: Text = pick(edit rng, ["", "\u{feff}"])
  for _ in 0..rng.below(4) { file.add(pick(edit rng, preambles)) }
  (opening, is_web_page) = pick(edit rng, openings)
  for byte in opening.bytes {
    file.push_char(Char(pick(edit rng, [byte.lower_ascii(), byte.upper_ascii()])))
  }

  code = exit_code_for(file + "\n<artwork>\ntag = \"&lt;\"\n\n</artwork>")
  expect code == if is_web_page { 1 } else { 0 }
  expect Log.lines.any(line => line.contains("use the draft's text or XML")) == is_web_page
  expect Stdout.out.contains("tag") == not is_web_page
}

// Runs the program with more arguments after the draft, which uses a rule of each cited file.
fn exit_code_citing(arguments: Str) -> u8 {
  Env.arguments = "draft.txt {arguments}".split(' ').map(word => "{word}")
  Fs.files["uri.abnf"] = concat(["By Ren", [0xe9], "\n\nhost = \"h\""])
  Fs.files["base.abnf"] = copy `line = "NOOP"`.bytes
  Fs.files["a=b,c.xml"] = copy `<rfc><artwork>line = "&lt;"</artwork></rfc>`.bytes
  exit_code_for("a = b line\nb = <host, see RFC 3986>")
}

test "cited documents come after the draft, each with its labels" {
  expect exit_code_citing("URI,rfc3986=uri.abnf I-D.b2=a=b,c.xml") == 0
  expect [`"h<"`, "URI:host", "I-D.b2:line"].all(text => Stdout.out.contains(text))
}

test "a malformed argument or a repeated label is refused" {
  (arguments, message) = each(
    ("uri.abnf", "isn't LABEL=FILE"),
    ("URI=", "isn't LABEL=FILE"),
    ("URI=missing.txt base.abnf", "isn't LABEL=FILE"),
    ("=uri.abnf", "a label is a letter"),
    ("3986=uri.abnf", "a label is a letter"),
    ("URI,=uri.abnf", "a label is a letter"),
    ("URI,a:b=uri.abnf", "a label is a letter"),
    ("URI=uri.abnf uri=base.abnf", "the label uri is repeated"),
    ("URI,uri=uri.abnf", "the label uri is repeated"),
  )
  expect exit_code_citing(arguments) == 2 and Log.lines.any(line => line.contains(message))
}

test "a cited file is refused as a draft is, by a message that names it" {
  (file, message) = each(
    (none, "no such file"),
    (some("Only prose."), "no ABNF rules"),
    (some("<html>\na = b"), "this is a web page"),
  )
  if file is some(text) { Fs.files["other.txt"] = copy text.bytes }
  expect exit_code_citing("B=base.abnf URI=other.txt") == 1
  expect Log.lines.any(line => line.contains("other.txt") and line.contains(message))
}
