// The sentences that are said about the open folder. That it wasn't read outranks any other that
// would speak for what's in it.
import ./browser { Browser, Stop }

// What's shown in place of the rows.
pub fn why_no_rows(browser: Browser) -> Str {
  if why_unread(browser) is some(reason) { return reason }
  if not browser.typed.is_empty() { return "No file here matches." }
  folder = browser.node(browser.folder())
  was_read = folder.now is not none or folder.before is some(:folder)
  if was_read { "This folder is empty." } else { "This folder is gone." }
}

pub fn after_update(browser: Browser) -> Str {
  why_unread(browser) else "This folder is up to date."
}

pub fn after_descent(browser: Browser, stop: Stop) -> Str {
  if stop is :no_increase and why_unread(browser) is some(reason) { return reason }
  is_in_doubt = browser.totals.is_growth_in_doubt(browser.folder())
  why_stopped(stop, browser.baseline is not none, is_in_doubt)
}

table why_stopped(stop: Stop, has_baseline: Bool, is_in_doubt: Bool) -> Str {
  :no_increase | true  | false => "This folder didn't grow."
  :no_increase | true  | true  => "What could be compared here didn't grow."
  :spread_out  | true  | _     => "No single entry explains most of the increase here."
  :one_file    | true  | _     => "The selected file explains most of the increase here."
  :no_increase | false | false => "Nothing takes up space here."
  :no_increase | false | true  => "Nothing that could be read takes up space here."
  :spread_out  | false | _     => "No single entry takes most of the space here."
  :one_file    | false | _     => "The selected file takes most of the space here."
}

fn why_unread(browser: Browser) -> Str? {
  match browser.node(browser.folder()).now {
    some(:unreadable_folder) => "This folder couldn't be read."
    some(:other_disk) => "This folder is on another disk, and wasn't scanned."
    some(:folder | :file(_) | :unreadable_file) | none => none
  }
}
