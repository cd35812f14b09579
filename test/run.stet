// Runs the built program on a real disk, with real links and a sparse file. Each check starts from
// a new tree, which has one saved scan.
import file_details
import io
import printf
import random
import ./driver { Driver }

// Saves bytes that a disk can't compress, and returns the space that they take.
fn save_kib(path: Path, size: Size) -> Int {
  var rng = random.new(size)
  io.save(path, List.filled_by(size * 1024, _ => u8(rng.below(256))))
  space(path)
}

fn space(path: Path) -> Int {
  512 * (file_details.metadata(path, follow: false) else panic("it was just made")).blocks
}

fn shown(bytes: Int) -> Text { printf.format_size(bytes, :binary) }

// The space that the film takes, each of the two logs, and the rest.
data Sizes { film: Int, log: Int, rest: Int }

fn start_afresh() -> Sizes {
  io.remove_tree("work")
  io.remove_tree("state")
  io.make_folders("work/videos")
  io.make_folders("work/var/log")
  film = save_kib("work/videos/one.mp4", 400)
  log = save_kib("work/var/log/a.log", 60)
  _ = save_kib("work/var/log/b.log", 60)
  io.open_to_write("work/sparse.img").resize(1 << 30)
  file_details.make_symlink("videos", "work/shortcut")
  rest = space("work/sparse.img") + space("work/shortcut")

  var run = Driver.start()
  run.press("", "/work {shown(film + 2 * log + rest)}")
  run.press("", "This scan is saved")
  run.press("\r", "one.mp4")
  run.quit()
  Sizes { film, log, rest }
}

fn growth_is_found_and_a_new_link_is_not_growth() {
  Sizes { film, log, rest } = start_afresh()
  io.remove("work/var/log/a.log")
  added = save_kib("work/var/log/c.log", 80)
    + save_kib("work/var/log/d.log", 80)
    + save_kib("work/var/log/e.txt", 80)
  file_details.make_hard_link("work/videos/one.mp4", "work/again.mp4")

  var run = Driver.start()
  run.press("", "/work {shown(film + log + added + rest)} +{shown(added - log)} since")
  run.press("", "again.mp4 new extra hard link")
  run.press("g", "/work/var/log {shown(log + added)}")
  run.press("", "a.log gone")
  run.press("hh.mp4\r", "/work {shown(film)} 0 B since")
  run.quit()
}

fn link_that_replaces_a_file_is_only_its_loss() {
  Sizes { film, log, .. } = start_afresh()
  io.remove("work/var/log/b.log")
  file_details.make_hard_link("work/videos/one.mp4", "work/var/log/b.log")

  var run = Driver.start()
  run.press("", "0 B {shown(film)} videos/")
  run.press("", "-{shown(log)} {shown(log)} {"░".repeat(16)} var/")
  run.quit()
}

fn move_is_not_growth_unless_the_file_was_written() {
  Sizes { film, log, .. } = start_afresh()
  io.rename("work/var/log/a.log", "work/videos/a.log")
  io.rename("work/var/log/b.log", "work/b.log")
  io.append_lines("work/b.log", "One more line.\n")

  var run = Driver.start()
  run.press("", "+{shown(space("work/b.log"))} {shown(space("work/b.log"))}")
  run.press("", "0 B {shown(film + log)} videos/ moved in")
  run.press("jjjm", "/work/var/log 0 B")
  run.press("", "a.log gone moved out")
  run.press("m", "a.log new moved in")
  run.quit()
}

// Starts a run, and opens the folder videos. With no growth, it's the last row.
fn run_in_videos() -> Driver {
  var run = Driver.start()
  run.press("", " 0 B since ")
  run.press("jjj\r", "/work/videos ")
  run
}

fn update_sees_a_deletion_and_a_link_that_is_cut_short() {
  Sizes { film, log, rest } = start_afresh()
  io.rename("work/var/log/a.log", "work/videos/a.log")
  var run = run_in_videos()
  run.press("", "/work/videos {shown(film + log)}")
  io.remove("work/videos/a.log")
  run.press("u", "/work/videos {shown(film)}")

  // The file counts once, and both of its names get the size that it's cut to.
  file_details.make_hard_link("work/var/log/b.log", "work/videos/b.log")
  io.open_to_write("work/var/log/b.log").resize(4096)
  run.press("uh", "/work {shown(film + space("work/videos/b.log") + rest)}")
  run.quit()
}

fn scan_saved_after_an_update_has_every_move() {
  Sizes { film, log, rest } = start_afresh()
  file_details.make_hard_link("work/var/log/b.log", "work/videos/b.log")
  file_details.make_hard_link("work/videos/one.mp4", "work/var/log/c.txt")
  var run = run_in_videos()

  // The log loses both of its names, and is written under a new one. It counts once.
  io.remove("work/videos/b.log")
  io.rename("work/var/log/b.log", "work/videos/c.log")
  io.append_lines("work/videos/c.log", "One more line.\n".repeat(1000))

  // The film loses both too, and only s can find where it went.
  io.rename("work/videos/one.mp4", "work/var/one.mp4")
  io.remove("work/var/log/c.txt")

  total = film + log + space("work/videos/c.log") + rest
  run.press("u", "c.log new")
  run.press("h", "/work {shown(total)}")
  run.press("s", "This scan is saved")
  run.quit()

  var next = Driver.start()
  next.press("", "/work {shown(total)} 0 B since")
  next.press("g", "This folder didn't grow.")
  next.quit()
}

fn update_of_a_deleted_top_is_refused() {
  _ = start_afresh()
  var run = Driver.start()
  run.press("", " since ")
  io.remove_tree("work")
  run.press("u", "Can't update:")
  run.quit()
}

fn main() {
  growth_is_found_and_a_new_link_is_not_growth()
  link_that_replaces_a_file_is_only_its_loss()
  move_is_not_growth_unless_the_file_was_written()
  update_sees_a_deletion_and_a_link_that_is_cut_short()
  scan_saved_after_an_update_has_every_move()
  update_of_a_deleted_top_is_refused()
}
