// Runs the view with no terminal, presses its keys, and reads its screen. The tests in made_up/
// give it scans that are written out or generated, and those in on_disk/ scan the fake disk.
import zone { Zone }
import extra/term_ui as ui
import extra/tui
import /src/app { App }
import /src/history { History }
import /src/samples { sample_scan }
import /src/scan { Scan }
import /src/survey { Survey }
import /src/updater { Source }
import /src/view

pub const today = Moment.from_seconds(1_799_236_800)  // noon on 2027-01-06

pub const up = "\x1b[A"
pub const down = "\x1b[B"
pub const right = "\x1b[C"
pub const left = "\x1b[D"
pub const escape = "\x1b"

pub fn store() -> History { History("store", "/home", :one_disk) }

pub data Screen { app: App, session: ui.Session, frame: tui.Frame = tui.Frame.new((0, 0)) }

pub fn Screen.start(found: Survey, size: (Int, Int)) -> Screen {
  source = Source { path: "/home", root: "/home", reach: :one_disk }
  app = App.start(source, found, store(), Frozen.of(Zone.new_utc()))
  var screen = Screen { app, session: ui.Session.new(size, view.theme) }
  screen.press("")
  screen
}

pub fn Screen.of(scanned: Scan, size: (Int, Int)) -> Screen {
  Screen.start(samples.survey_of(scanned), size)
}

// Shows a made-up scan, whose lines are as for `samples.sample`.
pub fn Screen.new(lines: [Str], size: (Int, Int) = (80, 12)) -> Screen {
  Screen.of(sample_scan(today, lines), size)
}

pub fn Screen.compare_with(edit self, lines: [Str]) {
  @app.browser.compare_with(sample_scan(today - 24h, lines))
  @press("")
}

pub fn Screen.press(edit self, typed: Str) {
  @session.send_keys(typed)
  edit app = @app
  @frame = @session.render((edit provider) => with ui.View = edit provider { view.show(edit app) })
}

// A line of the screen, with one space between its words.
pub fn Screen.line(self, row: Int) -> Text { @frame.text().lines()[row].words().list().join(" ") }

pub fn Screen.rows(self) -> List<Text> {
  List.filled_by(@app.browser.listing.rows.value.size, row => @line(4 + row))
}

pub fn Screen.rows_without_bars(self) -> List<Text> {
  @rows()
    .map(row => row.words().filter(word => not "█▏▎▍▌▋▊▉░".contains(word.first_bytes(3))).join(" "))
}

// The row on which the list of keys starts. It ends the screen, and may take several.
fn Screen.keys_row(self) -> Size {
  @frame.text().lines().find_where(line => line.starts_with("g find")) else panic("it has no keys")
}

pub fn Screen.keys(self) -> Text {
  @frame.text().lines()[@keys_row()..].join(" ").words().list().join(" ")
}

pub fn Screen.filter_line(self) -> Text { @line(@keys_row() - 2) }

pub fn Screen.notice(self) -> Text { @line(@keys_row() - 1) }

pub fn Screen.selection(self) -> Text { ui.highlighted_text(@frame).trim() }
