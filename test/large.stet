// Runs the built program on a tree that's wide in one place and deep in another.
import io
import ./driver { Driver }

const wide_folders = 200
const files_in_each = 500
const depth = 1000

fn main() {
  for number in 0..wide_folders {
    io.make_folders("work/wide/{number}", durable: false)
    for file in 0..files_in_each {
      _ = io.open_to_write("work/wide/{number}/{file}.dat", durable: false)
    }
  }

  var bottom = io.Folder.open_to_edit("work")
  for _ in 0..depth {
    bottom.make_folders("deep", durable: false)
    bottom = bottom.subfolder("deep")
  }

  var first = Driver.start()
  first.press("", "This scan is saved")
  first.quit()

  bottom.save("needle.log", "It's at the bottom of a thousand folders.\n".repeat(1000))
  var second = Driver.start()
  second.press("", " since ")
  second.press(".dat", "Only files matching: .dat")
  second.press("\x15needle\r", "needle (Esc clears)")
  second.press("g", "needle.log new")
  second.press("/\x15wide", "No file here matches.")
  second.press("\x15deep\r", "deep (Esc clears)")
  second.press("", "needle.log new")
  bottom.rename("needle.log", "pin.log")
  second.press("u", "pin.log new")
  second.quit()

  // The files are empty, so only m shows that they moved.
  io.rename("work/wide", "work/broad")
  var third = Driver.start()
  third.press("", "broad/ new")
  third.press("jm", "/work/wide/0 ")
  third.press("m", "/work/broad/0 ")

  // Every old name is looked up, and is gone.
  io.rename("work/broad", "work/deep/broad")
  third.press("hh/deep\r\r", "/work/deep ")
  third.press("u", "broad/ new")
  third.press("h/\x15.dat\r", "wide/ gone")
  if third.text().contains("broad/") { panic("a lost name is still listed") }
  third.press("s", "This scan is saved")
  third.quit()
}
