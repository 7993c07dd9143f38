// What every page shows, and the keys that work on all of them.
import extra/term_ui as ui
import extra/tui { Style }
import ./app { App, Page }
import ./gap_view
import ./job_view
import ./session_view
import ./today_view
import ./wording

// This runs again after every key or timer, so it changes the state only inside a handler.
pub fn show(edit app: App, folder: Path) {
  if ui.every("refresh", 1s) { app.refresh(folder) }

  ui.row(gap: 2, () => {
    status(app)
    ui.label(app.zone.format("%a %-d %b %H:%M", app.now))
  })

  today_view.show(app)

  problems = app.problems()
  match app.page {
    :jobs => job_view.show(edit app)
    :sessions => session_view.show(edit app)
    :problems => problem_page(problems)
  }

  gap_view.show(edit app, folder)
  if app.page is not :problems and problems.first() is some(first) {
    count = if problems.size > 1 { "(1 of {problems.size}) " } else { "" }
    ui.label("! {count}{first}", style: Style { color: :red })
  }

  page_key(edit app, 'j', :jobs)
  page_key(edit app, 's', :sessions)
  if not problems.is_empty() { page_key(edit app, 'p', :problems) }
  if ui.is_pressed(:char('q'), help: "quit") { ui.quit() }
  ui.key_help()
}

fn page_key(edit app: App, key: Char, page: Page) {
  if app.page != page and ui.is_pressed(:char(key), help: page.name) { app.page = page }
}

fn status(app: App) {
  if app.open_gap() is some(gap) {
    silence = wording.length(gap.until - gap.from)
    ui.label("○ Silent for {silence}", style: Style { color: :yellow, bold: true }, width: :fill)
  } else if app.books.diary.last() is some(:session(session)) {
    running = wording.stopwatch(app.now - session.from)
    ui.label(
      "● {running} in this session, on {session.last_job}",
      style: Style { color: :green, bold: true },
      width: :fill,
    )
  } else {
    ui.label("○ Waiting for a confirmed sentence", width: :fill)
  }
}

fn problem_page(problems: [Text]) {
  ui.panel("Problems", height: :fill, () => if problems.is_empty() {
    ui.text("There are none now.")
  } else {
    ui.scroll_list("problems", problems.size, at => ui.text("! {problems[at]}"))
  })
}
