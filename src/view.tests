test "the rules are listed" {
  definitions = draft.definitions("first = second\nsecond = \"x\"")
  var selected: Size = 0, session = ui.Session.new((40, 10))
  session.send_keys("\x1b[B")
  frame = session.render((edit provider) => with ui.View = edit provider {
    show(definitions, edit selected)
  })

  expect frame.text().contains("first") and ui.highlighted_text(frame).trim() == "second"
}
