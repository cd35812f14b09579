// Shows a count on one line of the terminal, since a large scan can take minutes.
import io

const interval = 100ms
const erase_line = "\r\x1b[K"

// The cursor stops at the screen's last row.
pub table Line | cursor_move: Str {
  current      | ""
  last         | "\x1b[9999B"
}

pub type Progress { line: Line, shown_at: MonotonicTime }

pub fn Progress.new(line: Line) -> Progress { Progress { line, shown_at: Clock.monotonic() } }

pub fn Progress.show(edit self, count: Size) {
  now = Clock.monotonic()
  if now - @shown_at < interval { return }
  @shown_at = now
  io.write_stdout("{@line.cursor_move}{erase_line}Scanning: {count.with_commas()} entries\r")
}

pub fn erase() { io.write_stdout(erase_line) }
