// The question about a gap, and the keys that answer it.
import extra/term_ui as ui
import extra/tui { Run, Style }
import ./answers { Reply }
import ./app { App }
import ./diary { Gap }
import ./wording

pub fn show(edit app: App, folder: Path) {
  watch_for_other_keys(edit app)
  if app.gap_in_question() is some(gap) { question(edit app, gap, folder) }

  if app.notice?.phrases(app.zone) is some(phrases) {
    show_notice(phrases)

    // The timer is named after the notice, so a new notice gets its full time.
    if ui.after(phrases.join(" "), 8s) { app.notice = none }
  }

  if app.can_undo() and ui.is_pressed(:char('u'), help: "undo") { app.undo(folder) }
}

// Any other key unblocks h (see list_cursor.stet), even one that the list takes or that does
// nothing. Only `intercept_keys` sees all of those, and returning false passes each one on.
fn watch_for_other_keys(edit app: App) {
  ui.intercept_keys(event => {
    if event is not :key(:char('h'), :plain) { app.cursor.follow_other_key() }
    false
  })
}

// Each phrase has a line, unless there's room for them all on one.
fn show_notice(phrases: [Text]) {
  ui.with_size(height: :fit, (width, _) => {
    whole = phrases.join(" ")
    lines: List<Text> = if tui.display_width(whole) <= width { [whole] } else { copy phrases }
    for line in lines { ui.label(line, style: Style { bold: true }) }
  })
}

// Research is most often for the sentence that ended the silence, so that job gets the plain key.
fn choices(app: App, gap: Gap) -> List<(Char, Reply)> {
  var keys = List<(Char, Reply)>()
  if (gap.job_after else gap.job_before) is some(job) { keys.push(('r', :whole(:research(job)))) }
  if gap.job_after is some(after) and gap.job_before is some(before) and before != after {
    keys.push(('R', :whole(:research(before))))
  }

  keys.append([('c', :whole(:other_client)), ('b', :whole(:rest))])
  if gap.job_before is some(before) and not app.cursor.blocks_half_hour(gap) {
    keys.push(('h', :half_hour(before)))
  }

  keys
}

const highlight = Style { color: :yellow, bold: true }

fn highlighted(text: Str) -> List<Run> { [Run { text, style: highlight }] }

fn question(edit app: App, gap: Gap, folder: Path) {
  ui.with_size(height: :fit, (width, _) => {
    ask(app, gap, width)
    keys = choices(app, gap).map(((key, reply)) => {
      highlighted("{key}") + [Run { text: " {wording.reply(reply)}" }]
    })

    for line in lines_of(keys, "   ", width) { ui.styled_text(line) }
  })

  for (key, reply) in choices(app, gap) {
    if ui.is_pressed(:char(key)) { app.answer(folder, gap, reply) }
  }
}

fn ask(app: App, gap: Gap, width: Size) {
  (from, until) = wording.ends(app.zone, gap.from, gap.until)
  phrases = ["What was {from} -", until, "({wording.length(gap.until - gap.from)})?"]
  whole = phrases.join(" ")

  others = app.gaps_to_ask().size - 1
  count = "{others} more after this"
  if app.page is not :sessions and others > 0 and tui.display_width("{whole}  {count}") <= width {
    return ui.row(() => {
      ui.label(whole, style: highlight, width: :fill)
      ui.label(count, style: Style { dim: true })
    })
  }

  for line in lines_of(phrases.map(phrase => highlighted(phrase)), " ", width) {
    ui.styled_text(line)
  }
}

// Puts as many whole phrases on each line as fit. Plain wrapping could part "18h" from "21m", or a
// key from what it does.
fn lines_of(phrases: [List<Run>], space: Str, width: Size) -> List<List<Run>> {
  var lines = List<List<Run>>()
  for phrase in phrases {
    if lines.last() is some(line)
        and tui.row_width(line) + space.size + tui.row_width(phrase) <= width {
      lines[lines.size - 1].append([Run { text: space }] + phrase)
    } else {
      lines.push(phrase)
    }
  }

  lines
}
