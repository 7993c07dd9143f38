// meter FOLDER
//
// A translator's work clock, which follows the files in FOLDER until the user quits.
import cli
import io
import screen_io { ScreenIo }
import system
import terminal
import zone
import extra/term_ui as ui
import ./app { App }
import ./books { MaxPause }
import ./desk { Desk }
import ./view

// The only way that the meter changes a file is by saving an answer or taking one back.
claim never uses files except [files.read, Desk.save_answer, Desk.take_back_answer]

// Shows what each translation job is paying per hour, and when it's likely to be finished.
data Options {
  folder: cli.File,       // holds jobs/ and confirmed.log
  pause: MaxPause = 15m,  // the longest wait for a sentence that counts as work
}

Options is cli.Cli { folder as "FOLDER", pause as "--pause TIME" }

// How long the program has to finish after a signal such as SIGTERM.
const time_to_stop = 5s

fn run_on_screen(edit app: App, folder: Path) -> ui.Ending {
  (ending, received) = terminal.full_screen(time_to_stop, screen => with ScreenIo = screen.io() {
    ui.run(edit app, (edit draft, edit provider) => with ui.View = edit provider {
      view.show(edit draft, folder)
    })
  })

  // If a signal stopped the program, it exits by that signal once main has returned.
  if received is some(signal) { Signals.exit_with_signal(signal) }
  ending
}

fn main() -> u8 {
  options = cli.read<Options>("meter") catch e { return cli.report(e) }
  folder = options.folder.path()
  _ = io.list_names(folder) catch e { return io.report(2, "meter: {e}") }

  local = zone.local(system.time_zone()) catch e { return io.report(2, "meter: {e}") }
  var app = App.new(options.pause, local, Clock.now())
  app.refresh(folder)
  ending = run_on_screen(edit app, folder) catch e {
    return io.report(1, "meter: can't use the terminal: {e}")
  }

  match ending {
    :quit => 0
    :interrupted => 130  // as a shell reports Ctrl-C
  }
}
