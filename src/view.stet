// What the screen shows, and what each key does.
import extra/term_ui as ui
import extra/tui { Run, Style }
import ./app { App, Choice }
import ./browser { Browser }
import ./figures

// A reversed row would show its bar inside out, so a row highlights just its own name.
pub const theme = ui.Theme { selection: Style { bold: true } }

const muted = Style { dim: true }
const warning = Style { color: :yellow }

// Wide enough for "? +1023.9 KiB".
const figure_width = 13

// This runs again after every key, so it changes the state only inside a handler.
pub fn show(edit session: App) {
  // A notice lasts until the next key.
  ui.intercept_keys(_ => {
    session.notice = none
    false
  })

  heading(session)
  ui.with_size((columns, _) => listing(edit session.browser, columns))
  filter_line(edit session)
  notice_line(session)
  ui.key_help()
  if session.mode is :browsing { commands(edit session) }
  baseline_dialog(edit session)
}

fn commands(edit session: App) {
  if ui.is_pressed(:char('g'), help: "find cause") { session.follow_growth() }
  browsing_keys(edit session.browser)
  if ui.is_pressed(:char('/'), help: "filter") { session.mode = :filtering }

  // The dot of an extension starts a filter too.
  if ui.is_pressed(:char('.')) {
    session.mode = :filtering
    session.browser.set_filter(".")
  }

  if ui.is_pressed(:char('c'), help: "compare") { session.start_choosing() }
  if not session.is_saved and ui.is_pressed(:char('s'), help: "save") { session.save() }
  if ui.is_pressed(:char('q'), help: "quit") { ui.quit() }
}

fn filter_line(edit session: App) {
  is_typing = session.mode is :filtering
  if not is_typing and session.browser.typed.is_empty() { return }

  ui.row(gap: 1, () => {
    ui.label("Only files matching:", style: Style { color: :magenta, bold: true })
    if is_typing {
      var typed = copy session.browser.typed
      is_done =
        ui.text_input("filter", edit typed, placeholder: "a name, or an extension like .mp4")
      session.browser.set_filter(typed)
      if is_done { session.mode = :browsing }
    } else {
      ui.label(session.browser.typed)
    }

    ui.label(if is_typing { "Enter keeps, Esc clears" } else { "(Esc clears)" }, style: muted)
  })

  if ui.is_pressed(:escape) {
    session.browser.set_filter("")
    session.mode = :browsing
  }
}

fn baseline_dialog(edit session: App) {
  :choosing(choice) = copy session.mode else return
  ui.dialog("baseline", "Compare with the scan of", () => {
    times = choice.times
    listed = ui.list("scans", times.size, choice.selected, height: :at_most(12), row => {
      text = "{session.local_time(times[row])}  {session.age(times[row])}"
      ui.label(text, style: Style { reverse: row == choice.selected })
    })

    selected = (listed + rows_moved()).clamp(0, times.size - 1)
    session.mode = :choosing(Choice { times, selected })

    if ui.is_pressed(:enter, help: "compare") {
      session.mode = :browsing
      session.compare_with_first([times[selected]])
    }

    if ui.is_pressed(:escape, help: "cancel") { session.mode = :browsing }
    ui.key_help()
  })
}

// How far down j or k moves a selection. A list handles the arrows itself.
fn rows_moved() -> Int {
  is_down = ui.is_pressed(:char('j'))
  is_up = ui.is_pressed(:char('k'))
  if is_down { 1 } else if is_up { -1 } else { 0 }
}

fn browsing_keys(edit state: Browser) {
  state.select(state.listing.selected + rows_moved())
  if ui.is_pressed(:right, help: "open") or ui.is_pressed(:enter) or ui.is_pressed(:char('l')) {
    state.open_selected()
  }

  if ui.is_pressed(:left, help: "back") or ui.is_pressed(:backspace) or ui.is_pressed(:char('h')) {
    state.go_up()
  }

  if state.baseline is not none and ui.is_pressed(:char('r'), help: "rank") { state.switch_order() }
}

fn notice_line(session: App) {
  match session.notice {
    some(:info(text)) => ui.text(text, style: Style { color: :cyan })
    some(:problem(text)) => ui.text(text, style: Style { color: :red, bold: true })
    none => ui.label("")
  }
}

fn heading(session: App) {
  state = session.browser
  path_line(state.path())

  folder = state.folder()
  var runs: List<Run> = [Run { text: size_text(state, folder), style: Style { bold: true } }]
  if gap_remark(state, folder) is some(text) { runs.push(Run { text: "  {text}", style: warning }) }

  if state.baseline is some(taken) {
    runs.push(Run { text: "  {growth_text(state, folder)}", style: growth_style(state, folder) })
    runs.push(Run { text: " since {session.local_time(taken)} ({session.age(taken)})" })
  }

  ui.styled_text(runs, wraps: false)
  ui.separator()
}

// If the path doesn't fit, its end is shown, which says the most.
fn path_line(path: Str) {
  ui.with_size(height: :fixed(1), (columns, _) => ui.row(() => {
    excess = tui.display_width(path) - columns
    if excess > 0 { ui.label("…") }
    first_column = if excess > 0 { excess + 1 } else { 0 }
    ui.label(path, style: Style { bold: true }, first_column: first_column)
  }))
}

fn size_text(state: Browser, at: Size) -> Text {
  figures.size(state.totals.bytes(at, :now), state.totals.is_incomplete(at, :now))
}

fn growth_text(state: Browser, at: Size) -> Text {
  figures.growth(state.totals.growth(at), state.totals.is_growth_in_doubt(at))
}

fn growth_style(state: Browser, at: Size) -> Style {
  growth = state.totals.growth(at)
  if growth == 0 {
    muted
  } else {
    Style { color: if growth > 0 { :red } else { :green } }
  }
}

fn listing(edit state: Browser, columns: Size) {
  rows = state.listing.rows.value[..]
  if rows.is_empty() {
    reason = if state.typed.is_empty() { "This folder is empty." } else { "No file here matches." }
    return ui.label(reason, style: muted)
  }

  // The rows are in order, and the last may be a large loss.
  largest = max(state.amount(rows[0]).abs(), state.amount(rows[rows.size - 1]).abs())
  bar_width = columns / 5
  ui.row(gap: 1, style: muted, () => {
    if state.baseline is not none { column_title("Growth", state.order is :growth) }
    column_title("Size", state.order is :size)
  })

  selected = ui.list(
    "rows",
    rows.size,
    state.listing.selected,
    takes_focus: false,
    row => ui.row(gap: 1, () => {
      at = rows[row]
      if state.baseline is not none { figure_cell(growth_text(state, at), growth_style(state, at)) }
      figure_cell(size_text(state, at), Style {})
      ui.label(
        figures.bar(state.amount(at), largest, bar_width),
        style: if state.order is :growth {
          growth_style(state, at)
        } else {
          Style { color: :cyan }
        },
        width: :fixed(bar_width),
      )
      name_cell(state, at, row == state.listing.selected)
    }),
  )

  state.select(selected)
}

fn column_title(title: Str, is_ranked_by: Bool) {
  figure_cell("{if is_ranked_by { "▼ " } else { "" }}{title}", muted)
}

fn figure_cell(text: Str, style: Style) {
  ui.label(text, style: style, align: :right, width: :fixed(figure_width))
}

fn name_cell(state: Browser, at: Size, is_selected: Bool) {
  is_folder = state.node(at).is_folder()
  name = Run {
    text: state.name(at) + if is_folder { "/" } else { "" },
    style: Style { bold: is_folder, reverse: is_selected },
  }

  var runs: List<Run> = [name]
  if change_remark(state, at) is some(text) { runs.push(Run { text: "  {text}", style: muted }) }
  if caution(state, at) is some(text) { runs.push(Run { text: "  {text}", style: warning }) }
  ui.styled_text(runs, wraps: false, width: :fill)
}

fn change_remark(state: Browser, at: Size) -> Str? {
  node = state.node(at)
  if node.now is none { return "gone" }
  if node.before is none and state.baseline is not none { "new" } else { none }
}

// Explains a row whose figures could mislead.
fn caution(state: Browser, at: Size) -> Str? {
  match state.node(at).now {
    some(:unreadable_file | :unreadable_folder) => "unreadable"
    some(:other_disk) => "other disk, not scanned"
    some(:file(_)) if not state.totals.is_counted(at, :now) => "extra hard link"
    some(:file(_) | :folder) | none => gap_remark(state, at)
  }
}

fn gap_remark(state: Browser, at: Size) -> Str? {
  if state.totals.is_incomplete(at, :now) { return "incomplete" }
  if state.totals.is_incomplete(at, :before) { "was incomplete" } else { none }
}
