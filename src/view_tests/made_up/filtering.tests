// What a filter counts and lists, and how its line is drawn.
import system { FakeDisk }
import extra/tui
import /src/view_tests/screen { Screen, escape }
import ./scans { home, last_month, save_scan }

with Fs, Disk, FileInfo, FileControl = FakeDisk.new()

const named_folders: List<Str> = [
  "app/node_modules/x/i.js 4M",
  ".cache/blob 8M",
  "font.cache 2M",
  "log/old.gz 16M",
  "log/app.log 1M",
  "blog/post.md 32M",
]

table Keystroke | keys: Str {
  letter        | "Q"
  word          | "0123456"
  wide          | "写"
  wide_word     | "真写真写"
  backspace     | "\x7f"
  backspaces    | "\x7f\x7f\x7f\x7f\x7f"
}

fn last_twenty_columns(text: Str) -> Text {
  var end = ""
  for letter in text.char_list().reversed() {
    if tui.display_width(end) < 20 { end = "{letter}{end}" }
  }

  end
}

test "each key of a filter recomputes the totals" {
  var screen = Screen(home)
  screen.press("/t")
  expect screen.line(1) == "600 B"
  screen.press("x")
  expect screen.line(1) == "120 B"
  expect screen.rows() == ["100 B ████████████████ notes.txt", "20 B ███▎ videos/"]
  screen.press("q")
  expect screen.line(3) == "No file here matches." and not screen.session.has_quit()
}

test "a filter applies to both scans, and lasts until Esc" {
  save_scan(31, last_month)
  var screen = Screen(home)
  screen.press(each(".mp4\r", "/*.MP4\r"))
  expect screen.line(1).starts_with("780 B +30 B since")
  screen.press("g")
  expect screen.rows() == ["+30 B 500 B ████████████████ one.mp4"]
  screen.compare_with([])
  expect screen.line(1).starts_with("500 B +500 B since")
  screen.press(escape)
  expect screen.line(1).starts_with("520 B +520 B since")
}

test "Esc ends the typing of a filter" {
  var screen = Screen(home)
  screen.press("/cat")
  screen.press(escape)
  screen.press("j")
  expect screen.rows().size == 3 and screen.selection() == "photos/"
}

test "a filter doesn't hide a folder that may hold matches" {
  var screen = Screen(["a/locked unreadable_folder", "b/x 1"])
  screen.press(".mp4")
  expect screen.rows() == ["≥ 0 B a/ incomplete"]
}

test "a filter lists what matched or was unreadable in the older scan alone" {
  var screen = Screen(["b/x 1", "c/x 1", "d/empty.mp4 0"])
  screen.compare_with(["a/old.mp4 8", "b/locked unreadable_folder", "c/x 1"])
  screen.press(".mp4")
  expect screen.rows()
    == ["? 0 B 0 B b/ was incomplete", "0 B 0 B d/ new", "-8 B 0 B {"░".repeat(16)} a/ gone"]
}

test "a folder's whole name matches every file below it" {
  (typed, size) = each(
    ("NODE_MODULES", "4.0 MiB"),
    ("node_mod", "0 B"),
    ("*node_modules", "0 B"),
    (".cache", "10.0 MiB"),
    ("*.cache", "2.0 MiB"),
    ("log", "17.0 MiB"),
    (".log", "1.0 MiB"),
    ("home", "0 B"),
  )
  var screen = Screen(named_folders)
  screen.press("/{typed}")
  expect screen.line(1) == size
}

test "a folder's name matches from inside it too" {
  var screen = Screen(named_folders)
  screen.press("jjj\r\r\r/node_modules")
  expect screen.line(0) == "/home/app/node_modules/x" and screen.line(1) == "4.0 MiB"
}

test "a file counts once, however many of its names and folders match" {
  linked: List<Str> = [
    "store/i.js 4M link 1",
    "a/node_modules/i.js 4M link 1",
    "b/node_modules/i.js 4M link 1",
  ]
  save_scan(31, linked + ["c/node_modules/old.js 1M"])
  var screen = Screen(linked + ["b/node_modules/y/node_modules/new.js 3M"])
  screen.press("/node_modules\r")
  expect screen.line(1).starts_with("7.0 MiB +2.0 MiB since")
  expect screen.rows()
    == ["+3.0 MiB 3.0 MiB ████████████████ b/", "0 B 4.0 MiB a/", "-1.0 MiB 0 B ░░░░░░ c/ gone"]
  screen.press("g")
  expect screen.selection() == "new.js"
}

test "a narrow screen shows the filter, while it's typed and once it's kept" {
  var screen = Screen(home, (each(40, 46, 50), 12))
  screen.press("/node_modules")
  expect screen.frame.text().contains("node_modules")
  screen.press("\r")
  expect screen.frame.text().contains("node_modules")
}

test "while a filter is typed, its hint needs 54 columns, and its longer title 67" {
  (columns, line) = each(
    (53, "Filter: node_modules"),
    (54, "Filter: node_modules Enter keeps, Esc clears"),
    (66, "Filter: node_modules Enter keeps, Esc clears"),
    (67, "Only files matching: node_modules Enter keeps, Esc clears"),
  )
  var screen = Screen(home, (columns, 12))
  screen.press("/node_modules")
  expect screen.line(9) == line
}

test "once a filter is kept, it has the longer title if that fits" {
  (columns, title) = each((45, "Filter:"), (46, "Only files matching:"))
  var screen = Screen(home, (columns, 12))
  screen.press("/node_modules\r")
  expect screen.filter_line() == "{title} node_modules (Esc clears)"
}

test "a narrow screen shows the end of a long filter that's being typed" {
  var screen = Screen(home, (40, 12))
  screen.press("/abcdefghijklmnopqrstuvwxyz")
  expect screen.frame.text().contains("ghijklmnopqrstuvwxyz")
}

test "from 40 columns, a filter shows its last 20 as it's typed, and once kept if that's all of it" (
  strokes: [(Keystroke, u8?)],
  extra: u8,
) {
  var screen = Screen(home, (40 + extra % 50, 12))
  screen.press("/")
  for (stroke, resized) in strokes.first_items(16) {
    screen.press(stroke.keys)
    if resized is some(more) {
      screen.session.resize((40 + more % 50, 12))
      screen.press("")
    }

    expect screen.frame.text().contains(last_twenty_columns(screen.app.browser.typed))
  }

  screen.press("\r")
  typed = screen.app.browser.typed
  expect screen.app.mode is :browsing
  expect tui.display_width(typed) > 20 or screen.frame.text().contains(typed)
}
