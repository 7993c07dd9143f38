// Today as a strip from left to right, with a total for each way that the time was spent.
import extra/term_ui as ui
import extra/tui { Color, Frame, Run, Style }
import ./app { App }
import ./diary { Entry }
import ./wording

// Each has its own mark, so that the strip can be read without color.
table Shade    | title: Str     | mark: Str | color: Color {
  work         | "work"         | "█"       | :green
  research     | "research"     | "▓"       | :cyan
  other_client | "other client" | "▒"       | :magenta
  rest         | "break"        | "░"       | :usual
  unassigned   | "unassigned"   | "?"       | :yellow
}

fn shade_of(entry: Entry) -> Shade {
  :gap(gap) = entry else return :work
  match gap.answer {
    some(:research(_)) => :research
    some(:other_client) => :other_client
    some(:rest) => :rest
    none => :unassigned
  }
}

type Block { from: Moment, until: Moment, shade: Shade }

// Returns the newest first. The night isn't part of the day, unless it was worked.
fn blocks_today(app: App) -> List<Block> {
  midnight = app.zone.start_of_day(app.routine.today)
  var blocks = List<Block>()
  for row in 0..app.entry_count() {
    entry = app.entry(row)
    shade = shade_of(entry)
    if entry.until() <= midnight or (entry.from() < midnight and shade is not :work | :research) {
      break
    }

    blocks.push(Block { from: max(entry.from(), midnight), until: entry.until(), shade })
  }

  blocks
}

fn time_in(blocks: [Block], shade: Shade, from: Moment, until: Moment) -> Duration {
  var total = 0s
  for block in blocks {
    if block.shade == shade {
      total += max(min(block.until, until) - max(block.from, from), 0s)
    }
  }

  total
}

pub fn show(app: App) {
  blocks = blocks_today(app)
  start = blocks.last()?.from else return

  ui.row(gap: 1, () => {
    ui.label(app.zone.format("%H:%M", start), style: Style { dim: true })
    ui.canvas(height: :fixed(1), (edit frame) => draw_strip(edit frame, blocks, start, app.now))
    ui.label("now", style: Style { dim: true })
  })

  var legend = List<Run>()
  for shade in Shade.all {
    total = time_in(blocks, shade, start, app.now)
    if total == 0s { continue }
    legend.push(Run { text: shade.mark, style: Style { color: shade.color } })
    legend.push(Run { text: " {shade.title} {wording.length(total)}  " })
  }

  ui.styled_text(legend)
}

// Each cell shows what most of its time went to.
fn draw_strip(edit frame: Frame, blocks: [Block], start: Moment, end: Moment) {
  for column in 0..frame.columns {
    from = start + (end - start) * column / frame.columns
    until = start + (end - start) * (column + 1) / frame.columns
    if Shade.all.max_by(each => time_in(blocks, each, from, until)) is some(shade)
        and time_in(blocks, shade, from, until) > 0s {
      frame.put(column, 0, shade.mark, Style { color: shade.color })
    }
  }
}
