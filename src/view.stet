// What the screen shows, and what each key does.
import extra/term_ui as ui
import extra/tui { Style }
import ./app { App }
import ./job_view

// This runs again after every key or timer, so it changes the state only inside a handler.
pub fn show(edit app: App, folder: Path) {
  if ui.every("refresh", 1s) { app.refresh(folder) }

  job_view.show(edit app)
  problem_line(app.problems())
  if ui.is_pressed(:char('q'), help: "quit") { ui.quit() }
  ui.key_help()
}

fn problem_line(problems: [Text]) {
  first = problems.first() else return
  count = if problems.size > 1 { "(1 of {problems.size}) " } else { "" }
  ui.label("! {count}{first}", style: Style { color: :red })
}
