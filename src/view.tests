// How a path and a row are fitted to the screen. The tests of what each key does are in
// view_tests/.
import system { FakeDisk }
import extra/tui
import ./samples { Layout, Stamps, entries_of }
import ./scan { Content, File, Inode, Scan, Stamp }
import ./view_tests/screen { Screen, store, today }
import ./view_tests/made_up/scans { save_scan }

with Fs, Disk, FileInfo, FileControl = FakeDisk.new()

// The two folders are unchanged, and a file with a long name is gone.
fn holiday_rows(columns: Int) -> List<Text> {
  folders: List<Str> = ["holiday-photos/a 3M", "holiday-videos/a 2M"]
  var entries = samples.sample(folders + ["Screen 9M"])
  entries[1].name = copy "Screen Recording 2026-11-30 at 09.14.22 final.mov".bytes
  store().save(Scan { taken: today - 24h, entries })
  Screen(folders, (columns, 12)).rows()
}

table Piece | text: Str {
  letter    | "x"
  word      | "xxxxxxx"
  wide      | "写真"
  accent    | "e\u{301}"
  control   | "\n"
  tab       | "x\tx"
}

// A large file has the widest figure, 1023.9 KiB.
table Found         | content: Content? {
  nothing           | none
  small             | :file(File { bytes: 1 })
  large             | :file(File { bytes: 1_048_474 })
  link              | :file(File { bytes: 8, inode: Inode { device: 1, number: 1 } })
  folder            | :folder
  other_disk        | :other_disk
  unreadable_file   | :unreadable_file
  unreadable_folder | :unreadable_folder
}

// If it `is_moved`, a row's large file is in the folder "#ed" while the row lacks it.
data DrawnRow { name: List<Piece>, now: Found, before: Found, is_moved: Bool }

// Each name starts with three bytes of its own, so that it can be found on the screen.
fn scan_of_rows(taken: Moment, rows: [DrawnRow], found: fn(DrawnRow) -> Found) -> Scan {
  var layout = Layout(), stamps = Stamps()
  for i, row in rows {
    stamp = Stamp { number: i, length: 1, modified: (0, 0) }
    if row.is_moved and found(row) is not :large | :unreadable_folder {
      layout[["#ed"]] = :folder
      layout[["#ed", "{i}"]] = :file(File { bytes: 1_048_474 })
      stamps[["#ed", "{i}"]] = stamp
    }

    content = found(row).content else continue
    tag = "#{i}{if content.is_folder() { "d" } else { "f" }}"
    name = tag + row.name.first_items(12).map(piece => piece.text).join("")
    layout[[name]] = content
    if content is :unreadable_folder { layout[[name, "read"]] = :file(File { bytes: 1_048_474 }) }
    if found(row) is :large { stamps[[name]] = stamp }
    if content is :unreadable_folder { stamps[[name, "read"]] = stamp }
  }

  Scan { taken, entries: entries_of(layout, stamps), has_stamps: true }
}

fn screen_of_rows(rows: [DrawnRow], has_baseline: Bool, size: (Int, Int)) -> Screen {
  var screen = Screen.of(scan_of_rows(today, rows, row => row.now), size)
  Fs.files.clear()
  if has_baseline {
    screen.app.browser.compare_with(scan_of_rows(today - 24h, rows, row => row.before))
  }

  screen.press("k")
  screen
}

// The selected row, in two parts: its figures and bar, and then its name and remarks.
fn Screen.selected_row(self) -> (Text, Text) {
  browser = @app.browser
  start = browser.name(browser.selected_node() else panic("it has no rows")).first_bytes(3)
  line = @frame.text().lines().first_where(text => text.contains(start)) else ""
  (figures_and_bar, rest) = line.cut_text(start)
  (figures_and_bar, "{start}{rest else ""}".trim_end())
}

fn first_ten_columns(text: Str) -> Text {
  var start = ""
  for letter in text.chars {
    if tui.display_width(start) < 10 { start.push_char(letter) }
  }

  start
}

fn without_amount(remarks: Str) -> Str {
  if remarks.contains("moved") { remarks.cut_last(' ').0.cut_last(' ').0 } else { remarks }
}

test "a long path shows its end" {
  var screen = Screen(["{"a".repeat(50)}/end/x 1"], (20, 8))
  screen.press("\r\r")
  expect screen.line(0) == "…aaaaaaaaaaaaaaa/end"
}

test "a name can't send commands to the terminal" {
  expect not Screen(["\x1b[2Jname 1"]).frame.text().contains("\x1b")
}

test "at 80 columns, a long name makes room for its remark" {
  expect holiday_rows(80)[2] == "-9.0 MiB 0 B {"░".repeat(16)} Screen Recording 2026-11-30 … gone"
}

test "at 40 columns, the bars make room for the names" {
  expect holiday_rows(40)
    == ["0 B 3.0 MiB holiday-pho…", "0 B 2.0 MiB holiday-vid…", "-9.0 MiB 0 B Screen Reco…"]
}

test "the bars narrow only as far as a row needs, even one that's out of sight" {
  lines: List<Str> = ["a 8", "b 4", "mounted-from-far-away other_disk"]
  var screen = Screen(lines, (80, 9))
  screen.compare_with([])
  expect screen.line(4).starts_with("+8 B 8 B █████████ a new")
    and screen.line(5).contains(" ████▌ b")
  screen.press("jj")
  expect screen.line(5).starts_with("0 B 0 B mounted-fro… new other disk, not scanned")
  screen.press("/b")
  expect screen.line(4) == "+4 B 4 B ████████████████ b new"
}

test "at 40 columns, short names leave the bars alone" {
  save_scan(1, ["a/x 1"])
  expect Screen(["a/x 9"], (40, 12)).rows() == ["+8 B 9 B ████████ a/"]
}

test "a tab or a wide character across the tenth column doesn't cost a name its start" {
  save_scan(1, [])
  (name, shown) = each(("123456789\tlonger", "123456789?l…"), ("1写真写真写真", "1写真写真写…"))
  var entries = samples.sample(["x 1"])
  entries[1].name = copy name.bytes
  expect Screen.of(Scan { taken: today, entries }, (40, 12)).rows() == ["+1 B 1 B {shown}"]
}

test "line breaks at the end of a name don't cost it its start" {
  var entries = samples.sample(["x 1"])
  entries[1].name = copy "123456789{each("\n", "\r", "\r\n", "\x0b", "\x0c").repeat(5)}".bytes
  store().save(Scan { taken: today - 24h, entries })
  expect Screen.of(Scan { taken: today, entries }, (40, 12)).rows() == ["0 B 1 B 123456789??…"]
}

test "a row keeps its figures and its name's start from 40 columns, and its remarks from 80" (
  rows: [DrawnRow; 4],
  has_baseline: Bool,
  extra: u8,
) {
  var roomy = screen_of_rows(rows, has_baseline, (250, 16))

  browser = copy roomy.app.browser
  if browser.listing.rows.value.is_empty() { return }

  // These have room for few rows, so they scroll. At 40 columns, the keys take three lines.
  widths = [40, 41 + extra % 39, 80, 81 + extra % 39, 100]
  var screens = widths.map(
    columns => screen_of_rows(rows, has_baseline, (columns, if columns < 80 { 9 } else { 8 }))
  )
  indents = screens.map(screen => tui.display_width(screen.selected_row().0))
  for at in browser.listing.rows.value {
    whole = roomy.selected_row().1
    name = roomy.selection()
    remarks = whole.strip_prefix(name) else panic("the name is highlighted")
    for i, edit screen in screens {
      (figures_and_bar, words) = screen.selected_row()
      expect figures_and_bar.contains(size_text(browser, at))
      expect not has_baseline or figures_and_bar.trim().starts_with(growth_text(browser, at))
      expect tui.display_width(figures_and_bar) == indents[i]
      expect words.starts_with(first_ten_columns(name))
      if widths[i] >= 80 {
        shown = if widths[i] >= 100 { remarks } else { without_amount(remarks) }
        expect words.starts_with("{name}{shown}") or words.contains("…{shown}")
      }

      screen.press("j")
    }

    roomy.press("j")
  }
}
