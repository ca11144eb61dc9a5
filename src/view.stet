// What the screen shows, and what each key does.
import extra/term_ui as ui
import ./app { App }
import ./heat { Palette }
import ./map_view

pub fn show(edit app: App, palette: Palette) {
  ui.with_size((width, height) => {
    room = map_view.room_in(app, width, height) else return ui.text("The window is too small.")

    // This isn't in a handler, but it changes nothing after the first pass at each size.
    app.resize(room)
    ui.canvas((edit frame) => map_view.draw(edit frame, app, palette))
  })

  if ui.is_pressed(:char('q'), help: "quit") { ui.quit() }
  ui.key_help()
}
