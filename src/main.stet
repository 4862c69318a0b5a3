// grammar-browser DRAFT
//
// Reads the ABNF rules in a draft, and shows them on the terminal until the user quits.
import cli
import io
import screen_io { ScreenIo }
import terminal
import extra/term_ui as ui
import ./catalog { Catalog }
import ./markup
import ./view

// Explores the ABNF grammar in a draft standard.
data Options { file: cli.File }

Options is cli.Cli { file as "DRAFT" }

// How long the program has to finish after a signal such as SIGTERM.
const time_to_stop = 5s

// Takes over the terminal, runs the view until it ends, and then puts the terminal back.
fn browse(rules: Catalog) -> ui.Ending {
  var state = view.State(rules)

  // The mouse is left to the terminal, so that an example can be selected and copied.
  options = ui.Options { uses_mouse: false, uses_alt: false }
  (ending, received) = terminal.full_screen(time_to_stop, screen => with ScreenIo = screen.io() {
    ui.run(edit state, options, (edit next, edit provider) => with ui.View = edit provider {
      view.show(rules, edit next)
    })
  })

  // If a signal stopped the program, it exits by that signal once main has returned.
  if received is some(signal) { Signals.exit_with_signal(signal) }
  ending
}

fn main() -> u8 {
  options = cli.read<Options>("grammar-browser") catch e { return cli.report(e) }
  bytes = io.read(options.file.path()) catch e { return io.report(1, "grammar-browser: {e}") }

  // Older drafts have Latin-1 in their authors' names, which shouldn't keep the rules from being
  // read.
  draft = bytes.utf8_lossy()
  if markup.is_web_page(draft) {
    return io.report(1, "grammar-browser: this is a web page, so use the draft's text or XML")
  }

  rules = catalog.read(draft)
  if rules.grammar.rules.is_empty() {
    return io.report(1, "grammar-browser: the draft has no ABNF rules, such as: name = 1*ALPHA")
  }

  ending = browse(rules) catch e {
    return io.report(1, "grammar-browser: can't use the terminal: {e}")
  }

  match ending {
    :quit => 0
    :interrupted => 130  // as a shell reports Ctrl-C
  }
}
