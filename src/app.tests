import system { FakeDisk }
import ./fake_disk { damage_saved_scans }
import ./samples { sample_scan, survey_of }

with Fs, Disk, FileInfo, FileControl = FakeDisk.new()

fn at(local: Str) -> Moment { time.parse("{local}:00+09:00") else panic("it isn't a time") }

fn home() -> History { History("store", "/home", :one_disk) }

// Starts the program in Tokyo, where midnight isn't UTC's.
fn start_at(local: Str) -> App {
  tokyo = zone.parse_posix("JST-9") else panic("it isn't a zone")
  source = Source { path: "/home", root: "/home", reach: :one_disk }
  App.start(source, survey_of(sample_scan(at(local), ["x 1"])), home(), Frozen.of(tokyo))
}

// Saves a scan, and cuts its file short if it's to be damaged.
fn save_at(local: Str, is_damaged: Bool) {
  others = Fs.files.keys()
  home().save(sample_scan(at(local), ["x 1"]))
  for path in Fs.files.keys() {
    if is_damaged and not others.has(path) and edit Fs.files.get(path) is some(contents) {
      contents.truncate(contents.size / 2)
    }
  }
}

test "the first scan is saved, and the next is compared with it" {
  first = start_at("2027-01-06T08:00")
  expect first.is_saved and first.browser.baseline is none and first.notice is some(:info(_))
  second = start_at("2027-01-06T23:59")
  expect not second.is_saved and second.browser.baseline?.taken == at("2027-01-06T08:00")
  expect start_at("2027-01-07T00:00").is_saved
}

test "a second run is still compared with the latest earlier day" {
  for local in ["2026-11-01T12:00", "2026-12-06T12:00", "2027-01-06T00:00"] { _ = start_at(local) }
  again = start_at("2027-01-06T10:00")
  expect again.browser.baseline?.taken == at("2026-12-06T12:00")
  expect again.local_time(at("2026-12-06T12:00")) == "2026-12-06 12:00"
  expect again.age(at("2026-12-06T12:00")) == "31 days ago"
  expect again.age(at("2027-01-05T23:59")) == "yesterday"
  expect again.age(at("2027-01-06T00:00")) == "today"
}

test "a scan from the future isn't a baseline, and doesn't stop today's from being saved" {
  _ = start_at("9000-01-01T00:00")
  app = start_at("2027-01-06T10:00")
  expect app.browser.baseline is none and app.is_saved
  expect app.age(at("9000-01-01T00:00")) == "later than this scan"
}

test "saving twice makes one file" {
  _ = start_at("2027-01-06T08:00")
  var app = start_at("2027-01-06T09:00")
  app.save(_ => {})
  app.save(_ => {})
  expect app.notice is some(:info(_)) and home().list().size == 2
}

test "on a full disk a run still compares, and can save once there's room" {
  _ = start_at("2026-12-06T12:00")
  Fs.free_bytes = 0
  var app = start_at("2027-01-06T10:00")
  expect app.browser.baseline is not none and not app.is_saved
  expect app.notice is some(:problem(text)) and text.starts_with("Can't save this scan: ")
  Fs.free_bytes = 1_000_000
  app.save(_ => {})
  expect app.is_saved and home().list().size == 2
}

test "a damaged scan is reported, whether or not today's can be saved" {
  _ = start_at("2026-12-06T12:00")
  damage_saved_scans()
  is_full = each(false, true)
  if is_full { Fs.free_bytes = 0 }
  app = start_at("2027-01-06T10:00")
  some(:problem(text)) = app.notice else panic("it isn't a problem")
  expect text.starts_with("Can't load the scan of 2026-12-06 12:00: its file is damaged.")
  expect text.contains("Can't save") == is_full and app.browser.baseline is none
}

test "damaged scans are passed over, and reported" {
  (damaged, others) = each(
    (1, ""),
    (2, " 1 other scan couldn't be loaded."),
    (3, " 2 other scans couldn't be loaded."),
    (4, " 3 other scans couldn't be loaded."),
  )
  times = ["2027-01-05T12:00", "2027-01-04T12:00", "2027-01-03T12:00", "2027-01-06T08:00"]
  for i, local in times { save_at(local, i < damaged) }
  files = copy Fs.files
  app = start_at("2027-01-06T10:00")
  expect app.browser.baseline?.taken == times.get(damaged).map(local => at(local))
  expect app.notice
    == :problem("Can't load the scan of 2027-01-05 12:00: its file is damaged.{others}")
  expect Fs.files == files
}

test "that a scan is from an older version is said after every problem" {
  home().save(samples.outdated(sample_scan(at("2026-12-06T12:00"), ["x 1"])))
  save_at("2027-01-05T12:00", true)
  is_full = each(false, true)
  if is_full { Fs.free_bytes = 0 }
  some(:problem(text)) = start_at("2027-01-06T10:00").notice else panic("it isn't a problem")
  expect text.starts_with("Can't load the scan of 2027-01-05 12:00: its file is damaged. ")
  expect text.contains("Can't save") == is_full
  expect text.ends_with(". That scan is from an older version, so moves show as growth.")
}

test "if the saved scans can't be listed, a run says so and still shows today's" {
  _ = start_at("2026-12-06T12:00")
  Fs.denied = Fs.files.keys().map(path => Text(path.cut_last('/').0))
  var app = start_at("2027-01-06T10:00")
  expect app.notice is some(:problem(text)) and text.starts_with("Can't list the saved scans: ")
  expect app.browser.baseline is none and app.browser.listing.rows.value.size == 1
  app.notice = none
  app.start_choosing()
  expect app.mode is :browsing and app.notice is some(:problem(_))
}

type Saved = missing | good | damaged

// The last two are in the future. The rest are in the order in which they're to be tried.
const saved_times: List<Str> = [
  "2027-01-05T23:59",
  "2027-01-05T08:00",
  "1999-12-31T12:00",
  "2027-01-06T10:00",
  "2027-01-06T00:00",
  "2027-01-06T10:01",
  "9000-01-01T00:00",
]

test "whichever scans are damaged, a run starts with the first good one, and changes none" (
  saved: [Saved; 7],
) {
  for i, local in saved_times {
    if saved[i] is not :missing { save_at(local, saved[i] is :damaged) }
  }

  files = copy Fs.files
  app = start_at("2027-01-06T10:00")
  chosen = saved[..5].find(:good)
  expect app.browser.baseline?.taken == chosen.map(i => at(saved_times[i]))
  expect files.all((path, contents) => Fs.files.get(path) == contents)

  tried = saved[..chosen else 5]
  report = if app.notice is some(:problem(text)) { copy text } else { "" }
  first = tried.find(:damaged) else {
    expect report == ""
    return
  }

  others = tried.count(scan => scan is :damaged) - 1
  expect report.starts_with("Can't load the scan of {saved_times[first].replace("T", " ")}: ")
  expect if others == 0 {
    report.ends_with("damaged.")
  } else {
    report.contains(". {others} other")
  }
}
