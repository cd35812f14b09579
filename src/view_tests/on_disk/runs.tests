// Starts runs that scan the fake disk's /home.
import tasks
import /src/chores { Chore, Place }
import /src/fake_disk { write }
import /src/scanner
import /src/view_tests/screen { Screen }

// Each line is a path and a size in MiB.
pub fn write_files(lines: [Str]) {
  for line in lines {
    (path, some(digits)) = line.cut(' ') else panic("it has no size")
    mebibytes = digits.to_int() else panic("it isn't a size")
    write("/home/{path}", mebibytes << 20)
  }
}

// A minute passes before its first key.
pub fn new_run() -> Screen {
  screen = Screen.start(scanner.scan_folder("/home", :one_disk, _ => {}), (120, 12))
  _ = tasks.sleep(1m)
  screen
}

// The folder a is open.
pub fn three_files(has_baseline: Bool = true) -> Screen {
  write_files(["a/x 5", "a/sub/y 3", "b/z 1"])
  if has_baseline { _ = new_run() }
  var screen = new_run()
  screen.press("\r")
  screen
}

pub table Command | keys: Str {
  next            | "j"
  open            | "l"
  back            | "h"
  update          | "u"
  update_row      | "lu"
}

pub fn after_rounds(rounds: [(Chore<Place>, Command)]) -> Screen {
  for i, folder in ["a", "a.log"] { write("/home/{folder}/a", 1024 << i) }

  _ = new_run()
  var screen = new_run()
  for (chore, command) in rounds.first_items(12) {
    chores.perform(chore)
    screen.press(command.keys)
  }

  screen
}
