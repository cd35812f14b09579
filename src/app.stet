// One run of the program: a browser, and the saving, loading and updating of its scans.
import io
import time
import zone { Zone }
import ./browser { Browser }
import ./explanations
import ./history { History }
import ./survey { Survey }
import ./updater { Source }

// What the last action had to say.
pub type Notice = info(Text) | problem(Text)

// The times of the scans that could be the baseline, with the newest first.
pub data Choice { times: List<Moment>, selected: Size }

// What the keys are going to.
pub type Mode = browsing | filtering | choosing(Choice)

pub type App {
  pub browser: Browser,
  pub mode: Mode = :browsing,
  pub notice: Notice? = none,
  pub readonly is_saved: Bool = false,
  pub readonly time_zone: Frozen<Zone>,
  store: History,
  source: Source,
  survey: Frozen<Survey>,
}

// The order in which to try the saved scans at the start, from times that have the newest first.
// Earlier days are preferred, so that a second run doesn't compare with the run of five minutes
// ago.
fn baselines_to_try(saved: [Moment], midnight: Moment, now: Moment) -> List<Moment> {
  // Only a scan from the future, which a wrong clock leaves, is never tried.
  claim every taken: Moment { result.has(taken) == (saved.has(taken) and taken <= now) }

  past = saved.filter(taken => taken <= now)
  past.filter(taken => taken < midnight) + past.filter(taken => taken >= midnight)
}

// Only the day's first scan is saved unasked, since the disk may be nearly full.
fn is_first_today(saved: [Moment], midnight: Moment, now: Moment) -> Bool {
  not saved.any(taken => midnight <= taken <= now)
}

// A failure to load or save is only a notice, since today's sizes are still worth seeing.
pub fn App.start(
  source: Source,
  take found: Survey,
  store: History,
  time_zone: Frozen<Zone>,
) -> App {
  today = copy found.scan
  var app = App {
    browser: Browser(source.root, today),
    time_zone,
    store,
    source,
    survey: Frozen.of(found),
  }

  saved = store.list() catch e {
    app.add_problem("Can't list the saved scans: {e}.")
    return app
  }

  midnight = time_zone.start_of_day(time_zone.to_local(today.taken).date)
  _ = app.compare_with_first(baselines_to_try(saved, midnight, today.taken))
  if is_first_today(saved, midnight, today.taken) {
    app.save(_ => {})
  }

  app.warn_if_outdated()
  app
}

// A scan whose parts are of different ages can miss a file that moved between them, which would be
// growth to a later run. So the whole tree is scanned again first.
pub fn App.save(edit self, on_progress: fn(Size) fails io.Error) {
  claim if (old @survey).is_whole { Source.update never called }

  if not @survey.is_whole and not @rescan([], on_progress) { return }
  if not @is_saved {
    @write_scan() catch e { return @add_problem("Can't save this scan: {e}.") }
    @is_saved = true
  }

  if @notice is none {
    @notice = :info("This scan is saved, for a later one to be compared with.")
  }
}

fn App.write_scan(self) {
  proved require @survey.is_whole

  @store.save(@survey.scan.value)
}

// Scans the open folder again.
pub fn App.update(edit self, on_progress: fn(Size) fails io.Error) {
  claim History.save never called

  if @rescan(@browser.folder_to_update(), on_progress) {
    @notice = :info(explanations.after_update(@browser))
  }
}

// Scans the folder that `names` lead to, and shows the result. If it can't, it only says why.
fn App.rescan(edit self, names: [List<u8>], on_progress: fn(Size) fails io.Error) -> Bool {
  claim if result and names.is_empty() { @survey.is_whole }

  newer = @source.update(@survey.value, names, on_progress) catch e {
    @add_problem("Can't update: {e}.")
    return false
  }

  @survey = Frozen.of(newer)
  @browser.update(@survey.scan)
  @is_saved = false
  true
}

pub fn App.choose(edit self, taken: Moment) {
  if @compare_with_first([taken]) { @warn_if_outdated() }
}

// This follows any problem, and takes the place of any other notice.
fn App.warn_if_outdated(edit self) {
  if not @browser.is_baseline_outdated() { return }
  text = "That scan is from an older version, so moves show as growth."
  if @notice is some(:problem(_)) { @add_problem(text) } else { @notice = :info(text) }
}

// Compares with the first of these scans that loads. If none does, it returns false, and the
// baseline stays as it was.
fn App.compare_with_first(edit self, times: [Moment]) -> Bool {
  var failures = 0
  for taken in times {
    older = @store.load(taken) catch e {
      if failures == 0 {
        @add_problem("Can't load the scan of {@local_time(taken)}: {e}.")
      }

      failures += 1
      continue
    }

    @browser.compare_with(older)
    break
  }

  if failures > 1 {
    @add_problem("{(failures - 1).with_noun("other scan")} couldn't be loaded.")
  }

  failures < times.size
}

// The scans are listed afresh, since another run may have saved one.
pub fn App.start_choosing(edit self) {
  saved = @store.list() catch e { return @add_problem("Can't list the saved scans: {e}.") }
  times = saved.filter(taken => taken != @browser.today.taken)
  if times.is_empty() {
    @notice = :info("No other scan of this folder has been saved yet.")
  } else {
    selected = times.find_where(taken => @browser.baseline?.taken == taken) else 0
    @mode = :choosing(Choice { times, selected })
  }
}

pub fn App.follow_growth(edit self) {
  stop = @browser.follow_growth()
  @notice = :info(explanations.after_descent(@browser, stop))
}

pub fn App.follow_move(edit self) {
  if @browser.is_baseline_outdated() { return @warn_if_outdated() }
  if not @browser.follow_move() { @notice = :info("Nothing moved in or out here.") }
}

// The start can have two problems, and neither may hide the other.
fn App.add_problem(edit self, text: Str) {
  @notice = :problem(if @notice is some(:problem(earlier)) { "{earlier} {text}" } else { text })
}

// As in "2026-12-06 09:14".
pub fn App.local_time(self, moment: Moment) -> Text {
  local = @time_zone.to_local(moment)
  "{local.date} {local.time.hour.zero_pad(2)}:{local.time.minute.zero_pad(2)}"
}

// As in "31 days ago", by the calendar.
pub fn App.age(self, moment: Moment) -> Text {
  now = @browser.today.taken
  if moment > now { return "later than this scan" }
  days = time.days_between(@time_zone.to_local(moment).date, @time_zone.to_local(now).date)
  match days {
    0 => "today"
    1 => "yesterday"
    else => "{days} days ago"
  }
}
