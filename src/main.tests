// These tests run the real main on a simulated machine, whose working folder is /here.
import file_details
import system { Disk }
import unix { FileControl, FileInfo }
import extra/tui
import server/scenarios { CommandResult, HostProcess, becomes_true, run_command, start_command }
import server/scenarios { move_clock, write_file }

fn on_machine(scene: fn()) { with_settings(["HOME=/home/ann"], scene) }

fn with_settings(settings: [Str], scene: fn()) {
  scenarios.run(main, autostart: false, settings: settings, () => {
    write_kib("work/logs/app.log", 4)
    write_kib("work/videos/one.mp4", 16)
    scene()
  })
}

fn write_kib(path: Str, size: Size) { write_file(path, List.filled(size * 1024, u8(1))) }

// The screen's text, with one space between its words.
fn screen(app: HostProcess) -> Text {
  var pane = tui.Pane.new(80, 24, 0)
  _ = pane.push(app.terminal_output().bytes)
  pane.frame(0).text().words().list().join(" ")
}

// Types the keys, and waits for the screen to show the text.
fn press(app: HostProcess, keys: Str, expected: Str) {
  app.type_text(keys)
  _ = becomes_true(10s, () => screen(app).contains(expected))
  expect screen(app).contains(expected)
}

fn launch(arguments: Str, expected: Str) -> HostProcess {
  app = start_command(arguments, has_terminal: true)
  press(app, "", expected)
  app
}

// What a run prints that has to exit with 1.
fn refusal(arguments: Str) -> Text {
  app = start_command(arguments, has_terminal: true)
  expect app.wait_for_exit(10s) == 1
  screen(app)
}

// The files on the machine, apart from those that are scanned.
fn other_files() -> List<Text> {
  paths = scenarios.main_host().edit_disk(disk => disk.files.keys())
  paths.filter(path => not path.starts_with("work/"))
}

fn quit(app: HostProcess) {
  app.type_text("q")
  expect app.wait_for_exit(10s) == 0
}

test "a run lists the folder that's named, or else the current one" with scenarios {
  on_machine(() => {
    app = launch("work", "/here/work 20.0 KiB")
    press(app, "\r", "/here/work/videos 16.0 KiB")
    quit(app)
    quit(launch("", "/here 20.0 KiB"))
  })
}

test "the example in README.md runs as shown" with scenarios {
  on_machine(() => {
    write_kib("tmp/demo/videos/film.mp4", 8 * 1024)
    write_kib("tmp/demo/var/log/app.log", 1024)
    quit(launch("tmp/demo --store tmp/scans", "This scan is saved"))
    write_kib("tmp/demo/var/log/app.log", 4 * 1024)
    app = launch("tmp/demo --store tmp/scans", "/tmp/demo 12.0 MiB +3.0 MiB since")
    expect screen(app).contains("+3.0 MiB 4.0 MiB ████████████████ var/ 0 B 8.0 MiB videos/")
    press(app, "g", "/tmp/demo/var/log 4.0 MiB +3.0 MiB since")
    expect screen(app).contains("█ app.log The selected file explains most of the increase here.")
    quit(app)
  })
}

test "next month's run shows the growth, however the folder is named" with scenarios {
  on_machine(() => {
    quit(launch("work", "This scan is saved"))
    move_clock(24h * 31)
    write_kib("work/logs/app.log", 12)
    app = launch("/here/work/logs/..", "(31 days ago)")
    expect screen(app).contains("+8.0 KiB 12.0 KiB ████████████████ logs/")
    quit(app)
  })
}

test "a link to the top shows its real path, and compares with the scan saved under that"
    with scenarios {
  on_machine(() => {
    for (path, size) in [("a/x", 5), ("a/sub/y", 3), ("b/z", 1)] {
      write_kib("top/{path}", size * 1024)
    }

    scenarios.main_host().edit_disk(disk => with Fs, Disk, FileInfo, FileControl = edit disk {
      file_details.make_symlink("top", "link")
    })

    quit(launch("top", "This scan is saved"))
    app = launch("link", " since ")
    expect screen(app).starts_with("/here/top 9.0 MiB 0 B since")
    quit(app)
  })
}

test "--store keeps the scans somewhere else" with scenarios {
  on_machine(() => {
    quit(launch("work --store scans", "This scan is saved"))
    quit(launch("work --store scans", "(today)"))
    quit(launch("work", "This scan is saved"))
  })
}

test "the scans are kept below XDG_STATE_HOME if it's set, and not in the home folder"
    with scenarios {
  with_settings(["HOME=/home/ann", "XDG_STATE_HOME=/state"], () => {
    quit(launch("work", "This scan is saved"))
    expect other_files() is [path] and path.starts_with("/state/diskwent/")
    expect not scenarios.main_host().edit_disk(disk => disk.is_folder("/home/ann"))
  })
}

test "with no home folder, a run needs --store" with scenarios {
  with_settings([], () => {
    expect refusal("work") == "diskwent: HOME: it isn't set, so name a folder with --store"
    quit(launch("work --store scans", "This scan is saved"))
  })
}

test "an unknown time zone is refused, and nothing is saved" with scenarios {
  with_settings(["HOME=/home/ann", "TZ=Nowhere/Land"], () => {
    expect refusal("work").contains("Nowhere/Land") and other_files().is_empty()
  })
}

test "another disk only counts with --all-disks, whose scans are kept apart" with scenarios {
  on_machine(() => {
    scenarios.main_host().edit_disk(disk => disk.mount("work/videos"))
    app = launch("work", "/here/work 4.0 KiB")
    expect screen(app).contains("videos/ other disk, not scanned")
    quit(app)
    both = launch("work --all-disks", "/here/work 20.0 KiB")
    expect not screen(both).contains("since")
    quit(both)
  })
}

test "a disk that's mounted over a folder doesn't make its files look deleted" with scenarios {
  on_machine(() => {
    quit(launch("work", "This scan is saved"))
    scenarios.main_host().edit_disk(disk => disk.mount("work/videos"))
    quit(launch("work", "/here/work ≥ 4.0 KiB incomplete ? 0 B since"))
  })
}

test "two runs at once leave scans that can be loaded" with scenarios {
  on_machine(() => {
    apps = List.filled_by(2, _ => start_command("work", has_terminal: true))
    for app in apps { press(app, "", "videos/") }
    for app in apps { quit(app) }
    quit(launch("work", "20.0 KiB 0 B since"))
  })
}

test "Ctrl-C isn't a success" with scenarios {
  on_machine(() => {
    app = launch("work", "videos/")
    app.type_text("\x03")
    expect app.wait_for_exit(10s) == 130
  })
}

test "the terminal is put back after SIGTERM" with scenarios {
  on_machine(() => {
    app = launch("work", "videos/")
    app.signal(:term)
    expect app.wait_for_exit(10s) == 143 and not screen(app).contains("videos/")
  })
}

test "a run says so if there's no terminal" with scenarios {
  on_machine(() => {
    expect run_command("work") == CommandResult {
      exit_code: 1,
      stderr: "diskwent: it needs a terminal for its input and output\n",
    }
  })
}

test "a run says so if there's no such folder" with scenarios {
  on_machine(() => {
    expect launch("gone", "no such file or folder").wait_for_exit(10s) == 1
    expect launch("work/logs/app.log", "folder").wait_for_exit(10s) == 1
  })
}

test "u stays on one disk, unless the run has --all-disks" with scenarios {
  on_machine(() => {
    (arguments, size) = each(("work", "12.0 KiB"), ("work --all-disks", "28.0 KiB"))
    scenarios.main_host().edit_disk(disk => disk.mount("work/videos"))
    app = launch(arguments, "u update")
    write_kib("work/logs/app.log", 12)
    press(app, "u", "/here/work {size}")
    quit(app)
  })
}
