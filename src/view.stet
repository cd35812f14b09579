// What the screen shows, and what each key does.
import io
import extra/term_ui as ui
import extra/tui { Run, Style }
import ./app { App, Choice }
import ./browser { Browser }
import ./captions
import ./explanations
import ./figures
import ./progress { Progress }

// A reversed row would show its bar inside out, so a row highlights just its own name.
pub const theme = ui.Theme { selection: Style { bold: true } }

const muted = Style { dim: true }
const warning = Style { color: :yellow }

// Wide enough for "? +1023.9 KiB" and "≥ 1023.9 KiB". At 40 columns there's none to spare.
const growth_width = 13
const size_width = 12

const scrollbar_width = 1

// On a narrower screen, a name may crowd out its remarks.
const min_columns_for_remarks = 80

// On a narrower screen, a remark on moves doesn't say how much moved.
const min_columns_for_amounts = 100

// Enough for the last 20 columns of a filter, a wide character across their start, and the cursor.
const min_input_width = 22

// This runs again after every key, so it changes the app only inside a handler.
pub fn show(edit app: App) {
  // A notice lasts until the next key.
  ui.intercept_keys(_ => {
    app.notice = none
    false
  })

  heading(app)
  ui.with_size((columns, _) => listing(edit app.browser, columns))
  filter_line(edit app)
  notice_line(app)
  ui.key_help()
  if app.mode is :browsing { commands(edit app) }
  baseline_dialog(edit app)
}

fn commands(edit app: App) {
  if ui.is_pressed(:char('g'), help: "find cause") { app.follow_growth() }
  if app.browser.baseline is not none and ui.is_pressed(:char('m'), help: "move") {
    app.follow_move()
  }

  browsing_keys(edit app.browser)
  if ui.is_pressed(:char('/'), help: "filter") { app.mode = :filtering }

  // The dot of an extension starts a filter too.
  if ui.is_pressed(:char('.')) {
    app.mode = :filtering
    app.browser.set_filter(".")
  }

  if ui.is_pressed(:char('u'), help: "update") { with_progress(report => app.update(report)) }
  if ui.is_pressed(:char('c'), help: "compare") { app.start_choosing() }
  if not app.is_saved and ui.is_pressed(:char('s'), help: "save") {
    with_progress(report => app.save(report))
  }

  if ui.is_pressed(:char('q'), help: "quit") { ui.quit() }
}

// No frame is drawn while an action scans, so its progress is written over the last one.
fn with_progress(action: fn(fn(Size) fails io.Error)) {
  var counter = Progress(:last)
  action(count => counter.show(count))
  ui.repaint()
}

fn filter_line(edit app: App) {
  is_typing = app.mode is :filtering
  if not is_typing and app.browser.typed.is_empty() { return }

  ui.with_size(height: :fixed(1), (columns, _) => ui.row(gap: 1, () => {
    needed = if is_typing { min_input_width } else { tui.display_width(app.browser.typed) }
    (title, hint) = filter_words(is_typing, columns - needed)
    ui.label(title, style: Style { color: :magenta, bold: true }, width: :fixed(title.size))
    if is_typing {
      var typed = copy app.browser.typed
      is_done =
        ui.text_input("filter", edit typed, placeholder: "a name, or an extension like .mp4")
      app.browser.set_filter(typed)
      if is_done { app.mode = :browsing }
    } else {
      ui.label(app.browser.typed)
    }

    if hint is some(text) { ui.label(text, style: muted) }
  }))

  if ui.is_pressed(:escape) {
    app.browser.set_filter("")
    app.mode = :browsing
  }
}

// The words before and after a filter, which shorten or go to fit in `room`. Each needs a gap.
fn filter_words(is_typing: Bool, room: Int) -> (Str, Str?) {
  hint: Str = if is_typing { "Enter keeps, Esc clears" } else { "(Esc clears)" }
  for title in ["Only files matching:", "Filter:"] {
    if title.size + 1 + hint.size + 1 <= room { return (title, hint) }
  }

  ("Filter:", none)
}

fn baseline_dialog(edit app: App) {
  :choosing(choice) = copy app.mode else return
  ui.dialog("baseline", "Compare with the scan of", () => {
    times = choice.times
    listed = ui.list("scans", times.size, choice.selected, height: :at_most(12), row => {
      text = "{app.local_time(times[row])}  {app.age(times[row])}"
      ui.label(text, style: Style { reverse: row == choice.selected })
    })

    selected = (listed + rows_moved()).clamp(0, times.size - 1)
    app.mode = :choosing(Choice { times, selected })

    if ui.is_pressed(:enter, help: "compare") {
      app.mode = :browsing
      app.choose(times[selected])
    }

    if ui.is_pressed(:escape, help: "cancel") { app.mode = :browsing }
    ui.key_help()
  })
}

// How far down j or k moves a selection. A list handles the arrows itself.
fn rows_moved() -> Int {
  is_down = ui.is_pressed(:char('j'))
  is_up = ui.is_pressed(:char('k'))
  if is_down { 1 } else if is_up { -1 } else { 0 }
}

fn browsing_keys(edit browser: Browser) {
  browser.select(browser.listing.selected + rows_moved())
  if ui.is_pressed(:right, help: "open") or ui.is_pressed(:enter) or ui.is_pressed(:char('l')) {
    browser.open_selected()
  }

  if ui.is_pressed(:left, help: "back") or ui.is_pressed(:backspace) or ui.is_pressed(:char('h')) {
    browser.go_up()
  }

  if browser.baseline is not none and ui.is_pressed(:char('r'), help: "rank") {
    browser.switch_order()
  }
}

fn notice_line(app: App) {
  match app.notice {
    some(:info(text)) => ui.text(text, style: Style { color: :cyan })
    some(:problem(text)) => ui.text(text, style: Style { color: :red, bold: true })
    none => ui.label("")
  }
}

fn heading(app: App) {
  browser = app.browser
  path_line(browser.path())

  folder = browser.folder()
  var runs: List<Run> = [Run { text: size_text(browser, folder), style: Style { bold: true } }]
  if captions.gap_remark(browser.totals.value, folder) is some(text) {
    runs.push(Run { text: "  {text}", style: warning })
  }

  if browser.baseline?.taken is some(taken) {
    runs.push(Run {
      text: "  {growth_text(browser, folder)}",
      style: growth_style(browser, folder),
    })

    runs.push(Run { text: " since {app.local_time(taken)} ({app.age(taken)})" })
  }

  ui.with_size(height: :fixed(1), (columns, _) => {
    with_moves = runs + move_runs(browser, folder, columns >= min_columns_for_amounts)
    ui.styled_text(
      if tui.row_width(with_moves) <= columns { with_moves } else { runs },
      wraps: false,
    )
  })

  ui.separator()
}

// If the path doesn't fit, its end is shown, which says the most.
fn path_line(path: Str) {
  ui.with_size(height: :fixed(1), (columns, _) => ui.row(() => {
    excess = tui.display_width(path) - columns
    if excess > 0 { ui.label("…") }
    first_column = if excess > 0 { excess + 1 } else { 0 }
    ui.label(path, style: Style { bold: true }, first_column: first_column)
  }))
}

fn size_text(browser: Browser, at: Size) -> Text {
  figures.size(browser.totals.bytes(at, :now), browser.totals.is_incomplete(at, :now))
}

fn growth_text(browser: Browser, at: Size) -> Text {
  figures.growth(browser.totals.growth(at), browser.totals.is_growth_in_doubt(at))
}

fn growth_style(browser: Browser, at: Size) -> Style {
  growth = browser.totals.growth(at)
  if growth == 0 {
    muted
  } else {
    Style { color: if growth > 0 { :red } else { :green } }
  }
}

// How every row shares out the columns after its figures. `bar` is 0 if there are no bars.
data RowLayout { bar: Size, caption: Size, keeps_remarks: Bool, has_amounts: Bool }

// The bars take a fifth of the screen, or what the captions leave of that. A gap follows each cell.
fn RowLayout.new(browser: Browser, columns: Size) -> RowLayout {
  growth = if browser.baseline is none { 0 } else { growth_width + 1 }
  room = max(columns - scrollbar_width - growth - (size_width + 1), 0)
  keeps_remarks = columns >= min_columns_for_remarks
  has_amounts = columns >= min_columns_for_amounts
  needed = if has_amounts {
    browser.listing.widths.with_amounts
  } else if keeps_remarks {
    browser.listing.widths.with_remarks
  } else {
    browser.listing.widths.names
  }

  bar = (room - needed - 1).clamp(0, columns / 5)
  caption = if bar == 0 { room } else { room - bar - 1 }
  RowLayout { bar, caption, keeps_remarks, has_amounts }
}

fn listing(edit browser: Browser, columns: Size) {
  rows = browser.listing.rows.value[..]
  if rows.is_empty() {
    return ui.text(explanations.why_no_rows(browser), style: muted)
  }

  // The rows are in order, and the last may be a large loss.
  largest = max(browser.amount(rows[0]).abs(), browser.amount(rows[rows.size - 1]).abs())
  layout = RowLayout(browser, columns)
  ui.row(gap: 1, style: muted, () => {
    if browser.baseline is not none {
      column_title("Growth", growth_width, browser.order is :growth)
    }

    column_title("Size", size_width, browser.order is :size)
  })

  selected = ui.list(
    "rows",
    rows.size,
    browser.listing.selected,
    takes_focus: false,
    row => ui.row(gap: 1, () => {
      at = rows[row]
      if browser.baseline is not none {
        figure_cell(growth_text(browser, at), growth_width, growth_style(browser, at))
      }

      figure_cell(size_text(browser, at), size_width, Style {})
      if layout.bar > 0 { bar_cell(browser, at, largest, layout.bar) }
      caption_cell(browser, at, layout, row == browser.listing.selected)
    }),
  )

  browser.select(selected)
}

fn column_title(title: Str, width: Size, is_ranked_by: Bool) {
  figure_cell("{if is_ranked_by { "▼ " } else { "" }}{title}", width, muted)
}

fn figure_cell(text: Str, width: Size, style: Style) {
  ui.label(text, style: style, align: :right, width: :fixed(width))
}

fn bar_cell(browser: Browser, at: Size, largest: Int, width: Size) {
  style = if browser.order is :growth { growth_style(browser, at) } else { Style { color: :cyan } }
  ui.label(figures.bar(browser.amount(at), largest, width), style: style, width: :fixed(width))
}

fn caption_cell(browser: Browser, at: Size, layout: RowLayout, is_selected: Bool) {
  totals = browser.totals.value
  remarks = remark_runs(captions.change_remark(totals, at), muted)
    + remark_runs(captions.caution(totals, at), warning)
    + move_runs(browser, at, layout.has_amounts)
  var name = captions.name(totals, at)
  if layout.keeps_remarks {
    name = tui.truncate(name, layout.caption - tui.row_width(remarks))
  }

  style = Style { bold: browser.node(at).is_folder(), reverse: is_selected }
  ui.styled_text([Run { text: name, style }] + remarks, wraps: false, width: :fill)
}

fn move_runs(browser: Browser, at: Size, has_amount: Bool) -> List<Run> {
  remark_runs(captions.move_remark(browser.totals.moved(at), has_amount), Style { color: :cyan })
}

fn remark_runs(remark: Str?, style: Style) -> List<Run> {
  text = remark else return []
  [Run { text: captions.separator + text, style }]
}
