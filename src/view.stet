// What the screen shows.
import extra/term_ui as ui
import ./app { App }
import ./field_view
import ./keys

// This runs again after every key or timer, so it changes the state only inside handlers.
pub fn screen(edit app: App) {
  ui.on_event(event => event is :key(key, mods) and keys.press(edit app, key, mods))
  ui.label("Set {app.set + 1}/{app.show().sets.size}")
  ui.canvas((edit frame) => field_view.draw(edit frame, app))
  ui.label(
    "{app.cursor.side_to_side()} · {app.cursor.front_to_back(app.show().settings.hashes)} · near {app.document.chart.roster[app.nearest_marcher()]}"
  )
  if app.has_quit { ui.quit() }
}
