// diskwent [FOLDER]
//
// Scans a folder tree, and shows where its space went.
import cli
import io
import screen_io { ScreenIo }
import settings
import system
import terminal
import zone
import extra/term_ui as ui
import ./app { App }
import ./history { History }
import ./progress { Progress }
import ./scanner
import ./updater { Source }
import ./view

// No file is ever changed, replaced or removed. It only adds new ones, which are saved scans.
claim never uses files except [files.read, io.make_private_folders, io.save_new]

// Shows where the space in FOLDER went, by comparing it with a saved scan.
data Options {
  folder: cli.File?,  // the folder to scan, or else the current one
  store: cli.File?,   // keep the saved scans in DIR, and not in ~/.local/state/diskwent
  all_disks: Bool,    // also scan other disks that are mounted below it
}

Options is cli.Cli { folder as "FOLDER", store as "--store DIR" }

// How long the program has to finish after a signal such as SIGTERM.
const time_to_stop = 5s

// Takes over the terminal, runs the view until it ends, and then puts the terminal back.
fn run_on_screen(edit app: App) -> ui.Ending {
  options = ui.Options { theme: view.theme }
  (ending, received) = terminal.full_screen(time_to_stop, screen => with ScreenIo = screen.io() {
    ui.run(edit app, options, (edit draft, edit provider) => with ui.View = edit provider {
      view.show(edit draft)
    })
  })

  // If a signal stopped the program, it exits by that signal once main has returned.
  if received is some(signal) { Signals.exit_with_signal(signal) }
  ending
}

fn store_folder(options: Options) -> Path {
  if options.store is some(folder) { return folder.path() }
  settings.path("XDG_STATE_HOME/diskwent")
    else settings.path("HOME/.local/state/diskwent")
    else fail settings.invalid("HOME", "it isn't set, so name a folder with --store")
}

fn open(options: Options) -> App {
  path: Path = if options.folder is some(folder) { folder.path() } else { "." }
  reach: scanner.Reach = if options.all_disks { :all_disks } else { :one_disk }
  source = Source(path, reach)
  store = History(store_folder(options), source.root, reach)
  time_zone = zone.local(system.time_zone())

  var counter = Progress(:current)
  today = scanner.scan_folder(path, reach, count => counter.show(count))
  progress.erase()
  App.start(source, today, store, Frozen.of(time_zone))
}

fn main() -> u8 {
  options = cli.read<Options>("diskwent") catch e { return cli.report(e) }

  // This is better found out before the scan than after it.
  if not (Terminal.is_terminal(:input) and Terminal.is_terminal(:output)) {
    return io.report(1, "diskwent: it needs a terminal for its input and output")
  }

  var app = open(options) catch e { return io.report(1, "diskwent: {e}") }
  ending = run_on_screen(edit app) catch e {
    return io.report(1, "diskwent: can't use the terminal: {e}")
  }

  match ending {
    :quit => 0
    :interrupted => 130  // as a shell reports Ctrl-C
  }
}
