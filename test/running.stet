// Runs the built program, PROGRAM, on a terminal of its own, and watches what it draws.
import exec
import io
import net
import settings
import tasks
import extra/tui

const patience = 60s

// Opens the draft, with cited documents called P and Q if they're given. For each step, it types
// the keys and waits until the screen shows the text.
pub fn browse(draft: Str, steps: [(Str, Str)], cited: (Str, Str)? = none) {
  program = settings.program("PROGRAM") else panic("PROGRAM isn't set")
  options = exec.Start {
    input: :terminal,
    output: :terminal,
    rows: 24,
    columns: 80,
    input_permit: exec.any_input(),
  }

  io.save("draft.txt", draft)
  start = if cited is some((p, q)) {
    io.save("p.txt", p)
    io.save("q.txt", q)
    exec.start("{program} draft.txt P=p.txt Q=q.txt", options)
  } else {
    exec.start("{program} draft.txt", options)
  }

  :started(child) = start else panic("it didn't start")
  terminal = Exec.stream(child, :input) else panic("it has no terminal")
  var screen = tui.Pane.new(80, 24, 0)
  for (keys, text) in steps {
    terminal.add(keys.bytes)
    wait_for(terminal, edit screen, text)
  }

  terminal.add("q".bytes)

  // Read to the end, since it can't end while the terminal's buffer is full.
  while tasks.limit_waits(patience, () => terminal.next()) is not none {}
  if not exec.wait_for_end(child) is :exited(0) { panic("it didn't end cleanly") }
}

// Plays the program's output on `screen`, which is a terminal emulator, until that shows `text`.
fn wait_for(terminal: net.Conn, edit screen: tui.Pane, text: Str) {
  while not screen.frame(0).text().contains(text) {
    output = tasks.limit_waits(patience, () => terminal.next()) catch _ { none }
    _ = screen.push(output else panic("it didn't show {text}, but {screen.frame(0).text()}"))
  }
}
