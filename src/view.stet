// Which screen is shown, and what each key does.
import extra/term_ui as ui
import ./app { App }
import ./units

pub fn show(edit app: App) {
  ui.panel(app.site.title, height: :fill, () => {
    ui.label("Signals take {units.clock(app.site.delay)} each way.")
  })

  if ui.is_pressed(:char('q'), help: "quit") { ui.quit() }
  ui.key_help()
}
