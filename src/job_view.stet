// The page of jobs: a table of them all, and the details of the one that's highlighted.
import extra/term_ui as ui
import extra/tui { Style }
import ./app { App }
import ./books { Account }
import ./job { Kind }
import ./routine { Routine }
import ./speeds { Source }
import ./wording

table Column | title: Str | width: ui.Length | align: ui.Align {
  job        | "Job"      | :fill            | :left
  done       | "Done"     | :fit             | :right
  worked     | "Worked"   | :fit             | :right
  earned     | "Earned"   | :fit             | :right
  per_hour   | "Per hour" | :fit             | :right
  finish     | "Finish"   | :fit             | :left
}

// With fewer, the details would leave no room for the table.
const rows_for_details = 13

pub fn show(edit app: App) {
  if app.books.accounts.is_empty() {
    return ui.panel("Jobs", height: :fill, () => {
      ui.text("No jobs yet. For each one, put NAME.json and NAME.csv in the jobs folder.")
    })
  }

  ui.with_size((_, rows) => {
    ui.panel("Jobs", height: :fill, padding: (1, 0), () => job_table(edit app))
    if rows >= rows_for_details { details(app, app.books.accounts[app.job_row()]) }
  })
}

fn job_table(edit app: App) {
  columns = Column.all.map(each => ui.TableColumn {
    title: each.title,
    width: each.width,
    align: each.align,
  })

  row = app.job_row()
  chosen = ui.table_list("jobs", columns, app.books.accounts.size, row, (at, column) => {
    cell(app, at, Column.all[column])
  })

  if chosen != row { app.select_job(chosen) }
}

fn cell(app: App, row: Size, column: Column) {
  account = app.books.accounts[row]
  currency = account.terms.currency
  var style = Style { dim: account.is_finished(), bold: column is :per_hour }
  text = match column {
    :job => account.name
    :done => "{account.percent_done()}%"
    :worked => wording.length(account.worked)
    :earned => wording.money(account.earned, currency)
    :per_hour => wording.hourly(account.per_hour(), currency)
    :finish => if account.is_finished() {
      "done"
    } else if app.finishing_days[row] is some(date) {
      is_late = account.terms.due is some(due) and date > due
      if is_late { style.color = :red }
      "{wording.day(date, app.routine.today)}{if is_late { ", late" } else { "" }}"
    } else {
      "never"
    }
  }

  ui.label(text, style: style, align: column.align)
}

table provenance(source: Source) -> Str {
  :this_job => "this job"
  :all_jobs => "all jobs"
  :guess    => "a guess"
}

fn details(app: App, account: Account) {
  due = if account.terms.due is some(date) {
    ", due {wording.day(date, app.routine.today)}"
  } else {
    ""
  }

  ui.panel("{account.name}{due}", padding: (1, 0), () => {
    speed_row(["", "Words left", "Time left", "Words an hour", "From"], Style { dim: true })
    for kind in Kind.all {
      (pace, words) = (account.paces[Int(kind)], account.words_left[Int(kind)])
      time_left = wording.length(pace.time_for(words))
      speed = pace.words_per_hour().with_commas()
      speed_row(
        [kind.title, words.with_commas(), time_left, speed, provenance(pace.source)],
        Style {},
      )
    }

    ui.label(outlook(account))
    if not account.is_finished() { ui.label(schedule(account, app.routine)) }
  })
}

fn speed_row(cells: [Str; 5], style: Style) {
  [kind, words, time, speed, source] = cells
  ui.label(
    "{kind.pad_end(12)}{words.pad_start(12)}{time.pad_start(12)}{speed.pad_start(16)}  {source}",
    style: style,
  )
}

fn outlook(account: Account) -> Text {
  currency = account.terms.currency
  fee = "The whole job pays {wording.money(account.fee, currency)}"
  hourly = account.final_per_hour() else return "{fee}."
  verb = if account.is_finished() { "came to" } else { "should come to" }
  "{fee}, which {verb} {wording.money(hourly, currency)} an hour."
}

fn schedule(account: Account, usual: Routine) -> Text {
  day = "{wording.length(usual.day)} a day{if usual.is_guess { " (a guess)" } else { "" }}"
  week = "{usual.days_a_week().with_noun("day", "days")} a week"
  "{wording.length(account.time_left)} to go after jobs above, at {day}, {week}."
}
