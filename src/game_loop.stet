// The only code that has both the App and the screen. Keep it this small.
import ./app { App }
import ./view

// Draws the game as it is now, and then carries out what the view asked for.
pub fn pass(edit app: App) {
  claim before view.show(scene) { scene == (old app).scene() }

  actions = view.show(app.scene())
  for action in actions { app.apply(action) }
}
