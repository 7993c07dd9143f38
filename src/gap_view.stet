// The question about a gap, and the keys that answer it.
import extra/term_ui as ui
import extra/tui { Run, Style }
import ./answers { Answer }
import ./app { App }
import ./diary { Gap }
import ./wording

pub fn show(edit app: App, folder: Path) {
  if app.gap_in_question() is some(gap) { question(edit app, gap, folder) }

  if not app.notice.is_empty() {
    ui.label(app.notice, style: Style { bold: true })

    // The timer is named after the notice, so a new notice gets its full time.
    if ui.after(app.notice, 8s) { app.notice.clear() }
  }

  if app.can_undo() and ui.is_pressed(:char('u'), help: "undo") { app.undo(folder) }
}

// Research is most often for the sentence that ended the silence, so that job gets the plain key.
fn choices(gap: Gap) -> List<(Char, Answer)> {
  var keys = List<(Char, Answer)>()
  if (gap.job_after else gap.job_before) is some(job) { keys.push(('r', :research(job))) }
  if gap.job_after is some(after) and gap.job_before is some(before) and before != after {
    keys.push(('R', :research(before)))
  }

  keys + [('c', :other_client), ('b', :rest)]
}

fn question(edit app: App, gap: Gap, folder: Path) {
  highlight = Style { color: :yellow, bold: true }
  ui.row(gap: 2, () => {
    period = wording.period(app.zone, gap.from, gap.until)
    ui.label(
      "What was {period} ({wording.length(gap.until - gap.from)})?",
      style: highlight,
      width: :fill,
    )
    waiting = app.gaps_to_ask().size
    if app.page is not :sessions and waiting > 1 {
      ui.label("{waiting - 1} more after this", style: Style { dim: true })
    }
  })

  var runs = List<Run>()
  for (key, answer) in choices(gap) {
    runs.append([
      Run { text: "{key}", style: highlight },
      Run { text: " {wording.answer(answer)}   " },
    ])
    if ui.is_pressed(:char(key)) { app.answer(folder, gap, answer) }
  }

  ui.styled_text(runs)
}
