// What the screen shows, and what each key does.
import extra/term_ui as ui
import ./app { App }
import ./room

pub fn show(edit app: App) {
  ui.panel("Room", height: :fill, () => {
    ui.label("Floor: {room.floor_of(app.shapes).area().with_commas()} mm²")
  })

  if ui.is_pressed(:char('q'), help: "quit") { ui.quit() }
  ui.key_help()
}
