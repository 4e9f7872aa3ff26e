// coretray [--csv] FILE
//
// Helps a curator put a spilled tray of drill core back in order. The work is saved in FILE as it
// changes, and if FILE is already there, it carries on from it.
import cli
import io
import screen_io { ScreenIo }
import terminal
import extra/term_ui as ui
import ./app { App }
import ./keyboard { AltFilter }
import ./report
import ./storage { Storage }
import ./tray_file
import ./view

// Restores the order of a spilled tray of drill core, and saves it in FILE.
data Options {
  file: cli.File,
  csv: Bool,  // print the saved order and depth ranges, and exit
}

Options is cli.Cli { file as "FILE" }

// How long the program has to finish after a signal such as SIGTERM.
const time_to_stop = 5s
const save_interval = 250ms

const screen_options = ui.Options { uses_mouse: false }

type State { app: App, storage: Storage }

// A save that fails is shown, and tried again for as long as there's something to save.
fn autosave(path: Path, edit state: State) {
  if not state.storage.holds(state.app.work) and ui.every("save", save_interval) {
    state.app.save_problem = none
    state.storage.save(path, state.app.work) catch e { state.app.save_problem = "{e}" }
  }
}

fn run_view(path: Path, edit state: State) -> ui.Ending {
  with ScreenIo = AltFilter {} {
    ui.run(edit state, screen_options, (edit draft, edit provider) => with ui.View = edit provider {
      view.show(edit draft.app)
      autosave(path, edit draft)
    })
  }
}

// Takes over the terminal, runs the view until it ends, and then puts the terminal back.
fn run_on_screen(path: Path, edit state: State) -> ui.Ending {
  (ending, received) = terminal.full_screen(time_to_stop, screen => with ScreenIo = screen.io() {
    run_view(path, edit state)
  })

  // If a signal stopped the program, it exits by that signal once main has returned.
  if received is some(signal) { Signals.exit_with_signal(signal) }
  ending
}

fn restore(path: Path) -> u8 {
  (work, opened) = storage.open(path) catch e {
    return io.report(1, "coretray: can't open the tray: {e}")
  }

  var state = State { app: App { work }, storage: opened }
  ending: ui.Ending? = run_on_screen(path, edit state) catch e {
    Log.line("coretray: can't use the terminal: {e}")
    none
  }

  // The work is saved however the screen ended, even if a signal has canceled this task.
  as_cleanup(() => state.storage.finish(path, state.app.work)) catch e {
    Console.print(tray_file.encode(state.app.work))
    return io.report(1, "coretray: can't save the tray, so it's printed above: {e}")
  }

  match ending {
    some(:quit) => 0
    some(:interrupted) => 130  // as a shell reports Ctrl-C
    none => 1
  }
}

fn print_report(path: Path) -> u8 {
  work = tray_file.decode(io.read(path)) catch e {
    return io.report(1, "coretray: can't open the tray: {e}")
  }

  io.write_stdout(report.to_csv(work)) catch e {
    return io.report(1, "coretray: can't print the report: {e}")
  }

  0
}

fn main() -> u8 {
  options = cli.read<Options>("coretray") catch e { return cli.report(e) }
  if options.csv { print_report(options.file.path()) } else { restore(options.file.path()) }
}
