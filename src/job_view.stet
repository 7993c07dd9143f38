// The page of jobs.
import extra/term_ui as ui
import ./app { App }
import ./books { Account }
import ./wording

table Column | title: Str | width: ui.Length | align: ui.Align {
  job        | "Job"      | :fill            | :left
  done       | "Done"     | :fit             | :right
  worked     | "Worked"   | :fit             | :right
  earned     | "Earned"   | :fit             | :right
  per_hour   | "Per hour" | :fit             | :right
}

pub fn show(edit app: App) {
  ui.panel("Jobs", height: :fill, () => if app.books.accounts.is_empty() {
    ui.text("No jobs yet. For each one, put NAME.json and NAME.csv in the jobs folder.")
  } else {
    job_table(edit app)
  })
}

fn job_table(edit app: App) {
  accounts = app.books.accounts
  columns = Column.all.map(each => ui.TableColumn {
    title: each.title,
    width: each.width,
    align: each.align,
  })

  app.selected_job = ui.table_list("jobs", columns, accounts.size, app.selected_job, (row, at) => {
    column = Column.all[at]
    ui.label(cell_text(accounts[row], column), align: column.align)
  })
}

fn cell_text(account: Account, column: Column) -> Text {
  match column {
    :job => account.name
    :done => "{account.sentences - account.sentences_left}/{account.sentences}"
    :worked => wording.length(account.worked)
    :per_hour => wording.hourly(account.per_hour(), account.terms.currency)
    :earned => wording.money(account.earned, account.terms.currency)
  }
}
