// What the screen shows, and what each key does.
import extra/term_ui as ui
import extra/tui { Style }
import ./app { App }
import ./wording

const job_columns = [
  ui.TableColumn { title: "Job" },
  ui.TableColumn { title: "Fee", width: :fit, align: :right },
]

// This runs again after every key or timer, so it changes the state only inside a handler.
pub fn show(edit app: App, folder: Path) {
  if ui.every("refresh", 1s) { app.refresh(folder) }

  ui.panel("Jobs", height: :fill, () => job_table(edit app))
  problem_line(app.desk.problems())
  if ui.is_pressed(:char('q'), help: "quit") { ui.quit() }
  ui.key_help()
}

fn job_table(edit app: App) {
  jobs = app.desk.jobs.items
  if jobs.is_empty() {
    return ui.text("No jobs yet. For each one, put NAME.json and NAME.csv in the jobs folder.")
  }

  app.selected_job = ui.table_list(
    "jobs",
    job_columns,
    jobs.size,
    app.selected_job,
    (row, column) => {
      job = jobs[row]
      cell = if column == 0 { job.name } else { wording.money(job.fee, job.terms.currency) }
      ui.label(cell, align: job_columns[column].align)
    },
  )
}

fn problem_line(problems: [Text]) {
  first = problems.first() else return
  count = if problems.size > 1 { "(1 of {problems.size}) " } else { "" }
  ui.label("! {count}{first}", style: Style { color: :red })
}
