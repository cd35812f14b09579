// What the screen shows, and what each key does.
import extra/term_ui as ui
import extra/tui { Run, Style }
import ./browser { Browser }
import ./figures

// A reversed row would show its bar inside out, so a row highlights just its own name.
pub const theme = ui.Theme { selection: Style { bold: true }, inactive_selection: Style {} }

const muted = Style { dim: true }
const warning = Style { color: :yellow }

// Wide enough for "≥ 1023.9 KiB".
const figure_width = 12

// This runs again after every key, so it changes the state only inside a handler.
pub fn show(edit state: Browser) {
  heading(state)
  ui.with_size((columns, _) => listing(edit state, columns))
  ui.key_help()
  keys(edit state)
}

fn keys(edit state: Browser) {
  if ui.is_pressed(:char('j')) { state.select(state.selected + 1) }
  if ui.is_pressed(:char('k')) { state.select(state.selected - 1) }
  if ui.is_pressed(:right, help: "open") or ui.is_pressed(:enter) or ui.is_pressed(:char('l')) {
    state.open_selected()
  }

  if ui.is_pressed(:left, help: "back") or ui.is_pressed(:backspace) or ui.is_pressed(:char('h')) {
    state.go_up()
  }

  if ui.is_pressed(:char('q'), help: "quit") { ui.quit() }
}

fn heading(state: Browser) {
  ui.with_size(height: :fixed(1), (columns, _) => {
    // The end of a long path says the most.
    path = state.path()
    hidden = tui.display_width(path) - columns
    ui.row(() => {
      if hidden > 0 { ui.label("…") }
      ui.label(
        path,
        style: Style { bold: true },
        first_column: if hidden > 0 { hidden + 1 } else { 0 },
      )
    })
  })

  var runs: List<Run> = [
    Run { text: size_text(state, state.folder()), style: Style { bold: true } },
  ]
  if state.totals.is_incomplete(state.folder(), :now) {
    runs.push(Run { text: "  incomplete", style: warning })
  }

  ui.styled_text(runs, wraps: false)
  ui.separator()
}

fn size_text(state: Browser, at: Size) -> Text {
  figures.size(state.totals.bytes(at, :now), state.totals.is_incomplete(at, :now))
}

fn listing(edit state: Browser, columns: Size) {
  rows = state.rows.value[..]
  first = rows.first() else return ui.label("There's nothing to list here.", style: muted)
  largest = state.amount(first)
  bar_width = columns / 5
  selected = ui.list("rows", rows.size, state.selected, row => ui.row(gap: 2, () => {
    at = rows[row]
    ui.label(size_text(state, at), align: :right, width: :fixed(figure_width))
    ui.label(
      figures.bar(state.amount(at), largest, bar_width),
      style: Style { color: :cyan },
      width: :fixed(bar_width),
    )
    name_cell(state, at, row == state.selected)
  }))

  state.select(selected)
}

fn name_cell(state: Browser, at: Size, is_selected: Bool) {
  is_folder = state.node(at).is_folder()
  name = Run {
    text: state.name(at) + if is_folder { "/" } else { "" },
    style: Style { bold: is_folder, reverse: is_selected },
  }

  var runs: List<Run> = [name]
  if remark(state, at) is some(text) { runs.push(Run { text: "  {text}", style: warning }) }
  ui.styled_text(runs, wraps: false, width: :fill)
}

// Explains a row whose figures could mislead.
fn remark(state: Browser, at: Size) -> Str? {
  match try state.node(at).now {
    :unreadable_file | :unreadable_folder => "unreadable"
    :other_disk => "on another disk, not scanned"
    :file(_) => if state.totals.is_counted(at, :now) {
      none
    } else {
      "hard link, counted elsewhere"
    }
    :folder => if state.totals.is_incomplete(at, :now) { "incomplete" } else { none }
  }
}
