// What the screen shows, and what each key does.
import extra/term_ui as ui
import ./draft { Definition }

pub fn show(definitions: [Definition], edit selected: Size) {
  selected = ui.list("rules", definitions.size, selected, at => ui.label(definitions[at].name))
  if ui.is_pressed(:char('q'), help: "quit") { ui.quit() }
  ui.key_help()
}
