// The page of sessions and gaps, with the newest at the top.
import extra/term_ui as ui
import extra/tui { Style }
import ./app { App }
import ./diary { Entry }
import ./wording

const columns = [
  ui.TableColumn { title: "When", width: :fit },
  ui.TableColumn { title: "Length", width: :fit, align: :right },
  ui.TableColumn { title: "Went to" },
]

pub fn show(edit app: App) {
  ui.panel("Sessions and gaps", height: :fill, padding: (1, 0), () => {
    count = app.entry_count()
    if count == 0 {
      return ui.text("A session begins when a sentence is confirmed.")
    }

    row = app.entry_row()
    chosen = ui.table_list(
      "entries",
      columns,
      count,
      row,
      (at, column) => cell(app, app.entry(at), column),
    )
    if chosen != row { app.select_entry(chosen) }
  })
}

fn cell(app: App, entry: Entry, column: Size) {
  text = match column {
    0 => wording.period(app.zone, entry.from(), entry.until())
    1 => wording.length(entry.until() - entry.from())
    else => went_to(entry)
  }

  style = match entry {
    :session(_) => Style {}
    :gap(gap) => if gap.answer is none { Style { color: :yellow } } else { Style { dim: true } }
  }

  ui.label(text, style: style, align: columns[column].align)
}

fn went_to(entry: Entry) -> Text {
  match entry {
    :session(session) => session.jobs.map((job, time) => "{job} {wording.length(time)}").join(", ")
    :gap(gap) => wording.answer(gap.answer)
  }
}
