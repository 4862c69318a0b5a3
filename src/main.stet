// grammar-browser DRAFT [LABEL=FILE...]
//
// Reads the ABNF rules in a draft and in the documents that it cites, and shows them on the
// terminal until the user quits.
import cli
import io
import screen_io { ScreenIo }
import settings
import terminal
import extra/term_ui as ui
import ./catalog { Catalog }
import ./citation
import ./document { Document }
import ./grammar { Grammar }
import ./markup/html
import ./view

// Explores the ABNF grammar in a draft standard.
data Options {
  file: cli.File,
  cited: List<Text>,  // a cited document, as in URI=rfc3986.txt or URI,RFC3986=rfc3986.txt
}

Options is cli.Cli { file as "DRAFT", cited as "LABEL=FILE" }

data CitedFile { labels: List<Text>, path: Path }

type Refusal { exit_code: u8, message: LogLine }

// How long the program has to finish after a signal such as SIGTERM.
const time_to_stop = 5s

// Takes over the terminal, runs the view until it ends, and then puts the terminal back.
fn browse(rules: Catalog) -> ui.Ending {
  var state = view.State(rules)

  // The mouse is left to the terminal, so that an example can be selected and copied.
  options = ui.Options { uses_mouse: false, uses_alt: false }
  (ending, received) = terminal.full_screen(time_to_stop, screen => with ScreenIo = screen.io() {
    ui.run(edit state, options, (edit next, edit provider) => with ui.View = edit provider {
      view.show(rules, edit next)
    })
  })

  // If a signal stopped the program, it exits by that signal once main has returned.
  if received is some(signal) { Signals.exit_with_signal(signal) }
  ending
}

fn usage_error(message: LogLine) -> Refusal { Refusal { exit_code: 2, message } }

// The limits don't see a file in an argument such as URI=FILE. They allow these as `config`.
fn cited_files() -> List<CitedFile> {
  settings.load(() => {
    options = cli.given<Options>() catch e { fail usage_error("{e}") }
    var files = List<CitedFile>(), seen = Set<Text>()
    for argument in options.cited {
      (written, file) = argument.cut('=')
      path = Path.read(file else "") else fail usage_error("{argument} isn't LABEL=FILE")
      labels = written.split(',').map(label => "{label}")
      for label in labels {
        if not citation.is_label(label) {
          fail usage_error("{argument}: a label is a letter and then letters, digits, - or .")
        }

        if not seen.add(label.lower_ascii()) { fail usage_error("the label {label} is repeated") }
      }

      files.push(CitedFile { labels, path })
    }

    files
  })
}

// A refusal needn't name the file if it's the only one.
fn read_document(path: Path, labels: [Text], is_alone: Bool) -> Document {
  bytes = io.read(path) catch e { fail Refusal { exit_code: 1, message: "{e}" } }
  name: LogLine = if is_alone { "" } else { "{path}: " }

  // Older drafts have Latin-1 in their authors' names, which shouldn't keep the rules from being
  // read.
  text = bytes.utf8_lossy()
  if html.is_web_page(text) {
    message: LogLine = "{name}this is a web page, so use the draft's text or XML"
    fail Refusal { exit_code: 1, message }
  }

  found = document.read(text, labels)
  if found.entries.is_empty() {
    kind: LogLine = if labels.is_empty() { "draft" } else { "document" }
    message: LogLine = "{name}the {kind} has no ABNF rules, such as: name = 1*ALPHA"
    fail Refusal { exit_code: 1, message }
  }

  found
}

fn read_rules(draft_path: Path) -> Grammar {
  files = cited_files()
  draft = read_document(draft_path, [], is_alone: files.is_empty())
  grammar.of(draft, files.map(file => read_document(file.path, file.labels, is_alone: false)))
}

fn main() -> u8 {
  options = cli.read<Options>("grammar-browser") catch e { return cli.report(e) }
  rules = read_rules(options.file.path()) catch e {
    return io.report(e.exit_code, "grammar-browser: {e.message}")
  }

  ending = browse(catalog.of(rules)) catch e {
    return io.report(1, "grammar-browser: can't use the terminal: {e}")
  }

  match ending {
    :quit => 0
    :interrupted => 130  // as a shell reports Ctrl-C
  }
}
