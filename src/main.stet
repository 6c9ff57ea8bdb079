// dinner_rush [FILE]
//
// Opens a kitchen plan on the terminal, and saves it as it changes.
import cli
import io
import screen_io { ScreenIo }
import system
import terminal
import extra/term_ui as ui
import ./app { App, Plan }
import ./jobs { Jobs }
import ./layout { Layout }
import ./plan_file
import ./sample
import ./storage { Storage }
import ./view { View }
import ./widgets

// Tests a kitchen's layout against a dinner rush. A new FILE starts as an empty room. With no FILE,
// it opens a sample cafe, which is kept in sample-cafe.json.
data Options { file: cli.File? }

Options is cli.Cli { file as "FILE" }

// How long the program has to finish after a signal such as SIGTERM.
const time_to_stop = 5s
const save_interval = 500ms

// The limits have to allow any file, so this is what keeps the program to its own.
claim never uses files except [Storage.open, Storage.save, Storage.keep_unsaved]

type State { app: App, view: View, storage: Storage, save_problem: Text = "" }

fn open(options: Options) -> Storage {
  if options.file is some(file) {
    return Storage.open(file.path(), Plan { room: Layout.bare(12, 7), work: Jobs {} })
  }

  Storage.open("sample-cafe.json", sample.plan())
}

// A save that fails is reported, and tried again.
fn autosave(edit state: State) {
  if state.storage.has_saved(state.app.plan) { return state.save_problem.clear() }

  if ui.every("save", save_interval) {
    state.storage.save(state.app.plan) catch e { state.save_problem = "Not saved: {e}" }
  }

  if not state.save_problem.is_empty() { ui.text(state.save_problem, style: widgets.bad) }
}

// Takes over the terminal, runs the view until it ends, and then puts the terminal back. Returns
// the exit code.
fn run_on_screen(edit state: State) -> u8 {
  options = ui.Options { uses_alt: false, uses_mouse: false }
  (ending, received) = terminal.full_screen(time_to_stop, screen => with ScreenIo = screen.io() {
    ui.run(edit state, options, (edit draft, edit provider) => with ui.View = edit provider {
      draft.view.show(edit draft.app)
      autosave(edit draft)
    })
  }) catch e {
    return io.report(1, "dinner_rush: can't use the terminal: {e}")
  }

  // If a signal stopped the program, it exits by that signal once main has returned.
  if received is some(signal) { Signals.exit_with_signal(signal) }

  match ending {
    :quit => 0
    :interrupted => 130  // as a shell reports Ctrl-C
  }
}

// The file is written first, since the terminal may have gone.
fn end_unsaved(state: State, problem: io.Error) -> u8 {
  kept_in: Path? = state.storage.keep_unsaved(state.app.plan) catch _ { none }
  Console.print(plan_file.encode(state.app.plan))
  path = kept_in
    else return io.report(1, "dinner_rush: can't save the plan, so it's printed above: {problem}")

  io.report(
    1,
    "dinner_rush: can't save the plan, so it's printed above: {problem}. It's also in {path}",
  )
}

fn main() -> u8 {
  // However the screen ends, the plan is then saved, or else an attempt is made to keep it.
  claim after run_on_screen(_) returned _ { Storage.save returned _ or Storage.keep_unsaved called }

  options = cli.read<Options>("dinner_rush") catch e { return cli.report(e) }
  file = open(options) catch e {
    return match e {
      io.Error(problem) => io.report(1, "dinner_rush: can't read the plan: {problem}")
      plan_file.Invalid(problem) =>
        io.report(1, "dinner_rush: that isn't a valid plan: {system.unquoted_line(problem.reason)}")
    }
  }

  opened = App.new(file.plan)
  var state = State { app: opened, view: View.new(opened), storage: file }
  exit_code = run_on_screen(edit state)
  state.storage.save(state.app.plan) catch e { return end_unsaved(state, e) }
  exit_code
}
