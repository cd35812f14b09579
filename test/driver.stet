// Types into the built program, PROGRAM, on a terminal of its own, and reads what it draws.
import exec
import settings
import tasks
import extra/tui

// This is generous, since a scan of a large tree on a busy machine is silent at its end.
const patience = 60s

pub type Driver { child: exec.Child, screen: tui.Pane }

// Scans the folder "work", and keeps the saved scans in "state".
pub fn Driver.start() -> Driver {
  program = settings.program("PROGRAM") else panic("PROGRAM isn't set")
  options = exec.Start {
    input: :terminal,
    output: :terminal,
    rows: 24,
    columns: 80,
    settings: [exec.EnvVar { name: "XDG_STATE_HOME", value: "state" }],
    input_permit: exec.any_input(),
  }

  :started(child) = exec.start("{program} work", options) else panic("it didn't start")
  Driver { child, screen: tui.Pane.new(80, 24, 0) }
}

// The screen's text, with one space between its words.
pub fn Driver.text(self) -> Text { @screen.frame(0).text().words().list().join(" ") }

// Types the keys, and waits for the screen to show the text.
pub fn Driver.press(edit self, keys: Str, expected: Str) {
  terminal = Exec.stream(@child, :input) else panic("it has no terminal")
  terminal.add(keys.bytes)
  while not @text().contains(expected) {
    output = tasks.limit_waits(patience, () => terminal.next()) catch _ { none }
    _ = @screen.push(output else panic("it didn't show {expected}, but {@text()}"))
  }
}

pub fn Driver.quit(take self) {
  terminal = Exec.stream(@child, :input) else panic("it has no terminal")
  terminal.add("q".bytes)

  // Read to the end, since it can't end while the terminal's buffer is full.
  while tasks.limit_waits(patience, () => terminal.next()) is not none {}
  if not exec.wait_for_end(@child) is :exited(0) { panic("it didn't end cleanly") }
}
