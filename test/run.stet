// Runs the built program twice on a real disk, with real links and a sparse file.
import file_details
import io
import printf
import random
import ./driver { Driver }

// Saves bytes that a disk can't compress, and returns the space that they take.
fn save_kib(path: Path, size: Size) -> Int {
  var rng = random.new(size)
  io.save(path, List.filled_by(size * 1024, _ => u8(rng.below(256))))
  space(path)
}

fn space(path: Path) -> Int {
  512 * (file_details.metadata(path, follow: false) else panic("it was just made")).blocks
}

fn shown(bytes: Int) -> Text { printf.format_size(bytes, :binary) }

fn main() {
  io.make_folders("work/videos")
  io.make_folders("work/var/log")
  film = save_kib("work/videos/one.mp4", 400)
  old_log = save_kib("work/var/log/old.log", 20)
  io.open_to_write("work/sparse.img").resize(1 << 30)
  file_details.make_symlink("videos", "work/shortcut")
  rest = space("work/sparse.img") + space("work/shortcut")

  var first = Driver.start()
  first.press("", "/work {shown(film + old_log + rest)}")
  first.press("\r", "one.mp4")
  first.quit()

  io.remove("work/var/log/old.log")
  logs = save_kib("work/var/log/a.log", 60)
    + save_kib("work/var/log/b.log", 60)
    + save_kib("work/var/log/c.txt", 60)
  file_details.make_hard_link("work/videos/one.mp4", "work/again.mp4")

  var second = Driver.start()
  second.press("", "/work {shown(film + logs + rest)} +{shown(logs - old_log)} since")
  second.press("", "again.mp4 new extra hard link")
  second.press("g", "/work/var/log {shown(logs)}")
  second.press("", "old.log gone")
  second.press("hh.mp4\r", "/work {shown(film)} 0 B since")
  second.quit()

  // A link that replaces a small file is only the loss of that file.
  small = space("work/var/log/c.txt")
  io.remove("work/again.mp4")
  io.remove_tree("state")
  var third = Driver.start()
  third.press("", "This scan is saved")
  third.quit()
  io.remove("work/var/log/c.txt")
  file_details.make_hard_link("work/videos/one.mp4", "work/var/log/c.txt")

  var fourth = Driver.start()
  fourth.press("", "0 B {shown(film)} videos/")
  fourth.press("", "-{shown(small)} {shown(logs - small)} {"░".repeat(16)} var/")
  fourth.quit()

  // A move isn't growth, but one whose file was also written to is a loss and a gain.
  io.rename("work/var/log/a.log", "work/videos/a.log")
  io.rename("work/var/log/b.log", "work/b.log")
  io.append_lines("work/b.log", "One more line.\n")

  var fifth = Driver.start()
  fifth.press("", "+{shown(space("work/b.log"))} {shown(space("work/b.log"))}")
  fifth.press("", "0 B {shown(film + space("work/videos/a.log"))} videos/ moved in")
  fifth.press("jjjm", "/work/var/log 0 B")
  fifth.press("", "a.log gone moved out")
  fifth.press("m", "a.log new moved in")

  // An update counts a new link once, and gives both of its names the size that it's cut to.
  io.remove("work/videos/a.log")
  fifth.press("u", "/work/videos {shown(film)}")
  file_details.make_hard_link("work/b.log", "work/videos/b.log")
  io.open_to_write("work/b.log").resize(4096)
  fifth.press("uh", "/work {shown(film + space("work/b.log") + rest)}")
  fifth.quit()

  // A file that's moved in and written counts once, and s also finds where another was moved to.
  var sixth = Driver.start()
  sixth.press("", " since ")
  sixth.press("rk\r", "/work/videos ")
  io.remove("work/videos/b.log")
  io.rename("work/b.log", "work/videos/c.log")
  io.append_lines("work/videos/c.log", "One more line.\n".repeat(1000))
  io.rename("work/videos/one.mp4", "work/var/one.mp4")
  io.remove("work/var/log/c.txt")
  total = film + space("work/videos/c.log") + rest
  sixth.press("u", "c.log new")
  sixth.press("h", "/work {shown(total)}")
  sixth.press("s", "This scan is saved")
  sixth.quit()

  var seventh = Driver.start()
  seventh.press("", "/work {shown(total)} 0 B since")
  seventh.press("g", "This folder didn't grow.")
  io.remove_tree("work")
  seventh.press("u", "Can't update:")
  seventh.quit()
}
