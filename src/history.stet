// The saved scans of one folder. Each is a file that's named after its time, and is never changed.
import bytes
import codec
import crc
import io
import sha256
import time
import ./scan { Scan }
import ./scanner { Reach }

const extension = ".scan"
const checksum_bytes = 4

// Keeps the name of a history's folder well within what a disk allows.
const max_label_bytes = 64

pub type Damaged {}

Damaged is Shown {
  fn text(self) -> LogLine { "its file is damaged" }
}

pub type History { folder: Path }

// `store` has a folder for each scanned folder, whose real path is `root`. Scans that reach other
// disks are kept apart, since those disks would seem to appear and vanish.
pub fn History.new(store: Path, root: Str, reach: Reach) -> History {
  key = codec.hex(sha256.sha256("{reach} {root}")[..8])
  label = (root.cut_last('/').1 else root).first_bytes(max_label_bytes)
  History { folder: "{store}/{key}-{label}" }
}

// Some disks don't allow a colon in a name.
fn file_name(taken: Moment) -> Text { time.format(taken).replace(":", "_") + extension }

fn time_in(name: Str) -> Moment? {
  taken = try time.parse((try name.strip_suffix(extension)).replace("_", ":"))
  if file_name(taken) == name { taken } else { none }
}

// The times of the saved scans, with the newest first.
pub fn History.list(self) -> List<Moment> {
  names = io.list_names(@folder) catch io.Error { reason: :missing, .. } { return [] }
  names.filter_map(name => time_in(name)).sorted().reversed()
}

pub fn History.save(self, today: Scan) {
  io.make_private_folders(@folder)
  io.save_new("{@folder}/{file_name(today.taken)}", encode(today))
}

pub fn History.load(self, taken: Moment) -> Scan {
  claim if succeeds { scan.is_in_order(result.entries) }

  saved = decode(io.read("{@folder}/{file_name(taken)}")) else fail Damaged {}
  if not scan.is_in_order(saved.entries) { fail Damaged {} }
  saved
}

// A file is the scan's bytes and then their checksum, since a changed size would still decode.
fn encode(saved: Scan) -> List<u8> {
  var contents = bytes.encode(saved)
  contents.put_be32(crc.crc32(0, contents))
  contents
}

fn decode(contents: [u8]) -> Scan? {
  end = try Size.of(contents.size - checksum_bytes)
  if contents.be32(end) != crc.crc32(0, contents[..end]) { return none }
  bytes.try_decode<Scan>(contents[..end])
}

pub proof fn scan_reads_back(saved: Scan) { claim decode(encode(saved)) == saved }
