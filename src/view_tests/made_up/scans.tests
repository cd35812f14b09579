// The made-up scans that several files of tests use.
import /src/samples { sample_scan }
import /src/view_tests/screen { Screen, store, today }

pub const home: List<Str> = [
  "notes.txt 100",
  "photos/cat.jpg 200",
  "videos/raw/one.mp4 500",
  "videos/raw/notes.txt 20",
  "videos/two.mp4 280",
]

pub const last_month: List<Str> = [
  "notes.txt 100",
  "old/cat.jpg 100",
  "videos/raw/one.mp4 470",
  "videos/two.mp4 280",
]

pub const untidy: List<Str> = [
  "photos/1.jpg 10M #1",
  "photos/2.jpg 10M #2",
  "photos/3.jpg 10M #3",
  "photos/4.jpg 10M #4",
  "photos/5.jpg 10M #5",
  "Downloads/film.mkv 40M #6",
  "Videos/old.mkv 5M #7",
  "var/log/app.log 1M #8",
]

pub const tidied: List<Str> = [
  "pictures/1.jpg 10M #1",
  "pictures/2.jpg 10M #2",
  "pictures/3.jpg 10M #3",
  "pictures/4.jpg 10M #4",
  "pictures/5.jpg 10M #5",
  "Downloads folder",
  "Videos/film.mkv 40M #6",
  "Videos/old.mkv 5M #7",
  "var/log/app.log 31M #8@1",
]

pub fn save_scan(days_ago: Int, lines: [Str]) {
  store().save(sample_scan(today - 24h * days_ago, lines))
}

// Compares two scans on a screen that's wide enough to say how much moved.
pub fn comparing(before: [Str], now: [Str], columns: Int = 120) -> Screen {
  save_scan(31, before)
  Screen(now, (columns, 12))
}

// What the heading says of the older scan of `comparing`.
pub const since = "since 2026-12-06 12:00 (31 days ago)"
