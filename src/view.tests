// A Session runs the view with no terminal.
import ./samples { sample_scan }

const up = "\x1b[A"
const down = "\x1b[B"
const right = "\x1b[C"
const left = "\x1b[D"

const home: List<Str> = [
  "notes.txt 100",
  "photos/cat.jpg 200",
  "videos/raw/one.mp4 500",
  "videos/raw/notes.txt 20",
  "videos/two.mp4 280",
]

type Screen { state: Browser, session: ui.Session, frame: tui.Frame = tui.Frame.new((0, 0)) }

fn Screen.new(lines: [Str], size: (Int, Int) = (80, 12)) -> Screen {
  state = Browser("/home", Frozen.of(sample_scan(Moment.epoch(), lines)))
  var screen = Screen { state, session: ui.Session.new(size, theme) }
  screen.press("")
  screen
}

fn Screen.press(edit self, typed: Str) {
  @session.send_keys(typed)
  edit state = @state
  @frame = @session.render((edit provider) => with ui.View = edit provider { show(edit state) })
}

// A line of the screen, with one space between its words.
fn Screen.line(self, row: Int) -> Text { @frame.text().lines()[row].words().list().join(" ") }

fn Screen.rows(self) -> List<Text> {
  List.filled_by(@state.rows.value.size, row => @line(3 + row))
}

fn Screen.selection(self) -> Text { ui.highlighted_text(@frame).trim() }

test "a level is listed by size, with bars in proportion" {
  screen = Screen(home)
  expect screen.line(0) == "/home" and screen.line(1).starts_with("1.1 KiB")
  expect screen.rows()
    == ["800 B ████████████████ videos/", "200 B ████ photos/", "100 B ██ notes.txt"]
}

test "a folder opens, and going back selects it again" {
  var screen = Screen(home)
  screen.press(each(down + right, "j\r", "jl"))
  expect screen.line(0) == "/home/photos" and screen.selection() == "cat.jpg"
  screen.press(each(Text(left), "\x7f", "h"))
  expect screen.line(0) == "/home" and screen.selection() == "photos/"
}

test "the keys stop at a file, at the top and at the ends of the list" {
  var screen = Screen(home)
  screen.press("{left}{up}k")
  expect screen.line(0) == "/home" and screen.selection() == "videos/"
  screen.press("jjjj{right}")
  expect screen.line(0) == "/home" and screen.selection() == "notes.txt"
}

test "an empty folder says so" {
  var screen = Screen(["empty folder"])
  screen.press("\r\rjk")
  expect screen.line(0) == "/home/empty" and screen.line(3) == "There's nothing to list here."
}

test "every total above an unreadable folder is marked" {
  var screen = Screen(["a/locked unreadable_folder", "a/x 100", "b/y 50"])
  expect screen.line(1).starts_with("≥ 150 B incomplete")
  expect screen.rows() == ["≥ 100 B ████████████████ a/ incomplete", "50 B ████████ b/"]
  screen.press("\r")
  expect screen.rows()[1] == "≥ 0 B locked/ unreadable"
}

test "a row that counts for nothing says why" {
  expect Screen(["a 8 link 1", "b 8 link 1", "c other_disk"]).rows()[1..]
    == ["0 B b hard link, counted elsewhere", "0 B c/ on another disk, not scanned"]
}

test "a long path shows its end" {
  var screen = Screen(["{"a".repeat(50)}/end/x 1"], (20, 8))
  screen.press("\r\r")
  expect screen.line(0) == "…aaaaaaaaaaaaaaa/end"
}

test "a name can't send commands to the terminal" {
  expect not Screen(["\x1b[2Jname 1"]).frame.text().contains("\x1b")
}
