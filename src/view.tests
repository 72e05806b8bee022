test "the first screen names the site and its delay" {
  var app = App.new(), session = ui.Session.new((80, 24))
  frame = session.render((edit provider) => with ui.View = edit provider { show(edit app) })
  expect frame.text().contains("Heron Flats") and frame.text().contains("2:00 each way")
}
