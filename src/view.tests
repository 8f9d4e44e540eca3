test "the words are listed with their parts of speech" {
  var selected: Size = 0, session = ui.Session.new((80, 24))
  frame = session.render((edit provider) => with ui.View = edit provider { show(edit selected) })
  expect frame.text().contains("old     adj")
}
