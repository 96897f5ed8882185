// What the screen shows, and what each key does.
import extra/term_ui as ui
import ./app { App }
import ./innings { overs }

pub fn show(edit app: App) {
  ui.label(
    "{app.shown.game.current.innings.total} runs in {overs(app.shown.game.current.innings.legal_balls)} overs"
  )
  if ui.is_pressed(:char('q'), mods: :ctrl, help: "quit") { ui.quit() }
  ui.key_help()
}
