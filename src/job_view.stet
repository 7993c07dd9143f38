// The page of jobs: a table of them all, and the details of the one that's highlighted.
import extra/term_ui as ui
import extra/tui { Style }
import ./app { App }
import ./books { Account }
import ./job { Kind }
import ./routine { Routine }
import ./speeds { Source }
import ./wording

table Column | title: Str | align: ui.Align {
  job        | "Job"      | :left
  done       | "Done"     | :right
  worked     | "Worked"   | :right
  earned     | "Earned"   | :right
  per_hour   | "Per hour" | :right
  finish     | "Finish"   | :left
}

// A narrow window leaves out these columns, in this order, until the names have enough room.
const optional_columns = [Column.earned, :worked, :done]
const enough_for_names = 12

// The panel's border and padding take two on each side, and the table's scrollbar takes one.
const frame_width = 5

// With fewer, the details would leave no room for the table.
const rows_for_details = 14

pub fn show(edit app: App) {
  if app.books.accounts.is_empty() {
    return ui.panel("Jobs", height: :fill, () => {
      ui.text("No jobs yet. For each one, put NAME.json and NAME.csv in the jobs folder.")
    })
  }

  ui.with_size((width, rows) => {
    job_table(edit app, width)
    if rows >= rows_for_details { details(app, app.books.accounts[app.job_row()]) }
  })
}

fn job_table(edit app: App, width: Size) {
  widths = Column.all.map(column => widest_cell(app, column))
  shown = columns_that_fit(widths, width)
  columns = shown.map(each => ui.TableColumn {
    title: each.title,
    // With `:fit`, a column would stay as wide as a cell that has gone, at the names' expense.
    width: if each is :job { :fill } else { :at_most(widths[Int(each)]) },
    align: each.align,
  })

  // The table gives the names at least one column, which mustn't come out of the figures.
  padding = if room_for_names(shown, widths, width) < 1 { 0 } else { 1 }
  ui.panel("Jobs", height: :fill, padding: (padding, 0), () => {
    row = app.job_row()
    chosen = ui.table_list("jobs", columns, app.books.accounts.size, row, (at, column) => {
      cell(app, at, shown[column])
    })

    if chosen != row { app.select_job(chosen) }
  })
}

// This goes by all of the jobs, so that columns don't come and go as the table scrolls.
fn widest_cell(app: App, column: Column) -> Size {
  var widest = tui.display_width(column.title)
  for row in 0..app.books.accounts.size {
    widest = max(widest, tui.display_width(cell_text(app, row, column)))
  }

  widest
}

// `widths` has one for each Column.
fn columns_that_fit(widths: [Size], width: Size) -> List<Column> {
  wanted = min(widths[Int(Column.job)], enough_for_names)
  var shown: List<Column> = Column.all
  for column in optional_columns {
    if room_for_names(shown, widths, width) < wanted { shown.retain(each => each != column) }
  }

  shown
}

// Each of the other columns has a space before it.
fn room_for_names(shown: [Column], widths: [Size], width: Size) -> Int {
  width - frame_width - shown.sum(each => if each is :job { 0 } else { 1 + widths[Int(each)] })
}

fn cell(app: App, row: Size, column: Column) {
  var style = Style { dim: app.books.accounts[row].is_finished(), bold: column is :per_hour }
  if column is :finish and is_late(app, row) { style.color = :red }
  ui.label(cell_text(app, row, column), style: style, align: column.align)
}

fn cell_text(app: App, row: Size, column: Column) -> Text {
  account = app.books.accounts[row]
  currency = account.terms.currency
  match column {
    :job => account.name
    :done => "{if account.is_being_revised() { "rev " } else { "" }}{account.percent_done()}%"
    :worked => wording.length(account.worked)
    :earned => wording.money(account.earned, currency)
    :per_hour => wording.hourly(account.per_hour(), currency)
    :finish => if account.is_finished() {
      "done"
    } else if app.finishing_days[row] is some(date) {
      "{wording.day(date, app.routine.today)}{if is_late(app, row) { ", late" } else { "" }}"
    } else {
      "never"
    }
  }
}

fn is_late(app: App, row: Size) -> Bool {
  account = app.books.accounts[row]
  not account.is_finished()
    and account.terms.due is some(due)
    and app.finishing_days[row] is some(date)
    and date > due
}

table provenance(source: Source) -> Str {
  :this_job => "this job"
  :all_jobs => "all jobs"
  :guess    => "a guess"
}

fn details(app: App, account: Account) {
  due = if account.terms.due is some(date) {
    ", due {wording.day(date, app.routine.today)}"
  } else {
    ""
  }

  ui.panel("{account.name}{due}", padding: (1, 0), () => {
    speed_row(["", "Words left", "Time left", "Words an hour", "From"], Style { dim: true })
    for kind in Kind.all {
      (pace, words) = (account.paces[Int(kind)], account.words_needing(kind))
      time_left = wording.length(pace.time_for(words))
      speed = pace.words_per_hour().with_commas()
      speed_row(
        [kind.title, words.with_commas(), time_left, speed, provenance(pace.source)],
        Style {},
      )
    }

    ui.label(outlook(account))
    if not account.is_finished() { ui.label(schedule(account, app.routine)) }
  })
}

fn speed_row(cells: [Str; 5], style: Style) {
  [kind, words, time, speed, source] = cells
  ui.label(
    "{kind.pad_end(13)}{words.pad_start(12)}{time.pad_start(12)}{speed.pad_start(16)}  {source}",
    style: style,
  )
}

fn outlook(account: Account) -> Text {
  currency = account.terms.currency
  fee = "The whole job pays {wording.money(account.fee, currency)}"
  hourly = account.final_per_hour() else return "{fee}."
  verb = if account.is_finished() { "came to" } else { "should come to" }
  "{fee}, which {verb} {wording.money(hourly, currency)} an hour."
}

fn schedule(account: Account, usual: Routine) -> Text {
  day = "{wording.length(usual.day)} a day{if usual.is_guess { " (a guess)" } else { "" }}"
  week = "{usual.days_a_week().with_noun("day", "days")} a week"
  "{wording.length(account.time_left)} to go after jobs above, at {day}, {week}."
}
