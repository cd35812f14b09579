// Which files to count, going by their names and those of the folders above them.
import unicode

type Pattern = everything | extension(Text) | part_of_name(Text)

// The texts are folded, as by `fold`.
pub type Filter { files: Pattern, folder_name: Text? }

// Reads what the user typed. ".mp4" and "*.mp4" are extensions, and anything else is a part of a
// file's name. Unless it starts with "*", it's also the whole name of a folder.
pub fn Filter.new(typed: Str) -> Filter {
  text = fold(typed.trim_prefix("*"))
  if text.is_empty() { return Filter { files: :everything, folder_name: none } }
  Filter {
    files: if text.starts_with(".") and text.size > 1 {
      :extension(text)
    } else {
      :part_of_name(text)
    },
    folder_name: if typed.starts_with("*") { none } else { text },
  }
}

// Whether a file matches by its own name.
pub fn Filter.matches(self, name: [u8]) -> Bool {
  match @files {
    :everything => true
    :extension(ending) => folded(name).ends_with(ending)
    :part_of_name(part) => folded(name).contains(part)
  }
}

// Whether every file below a folder of this name matches.
pub fn Filter.matches_folder(self, name: [u8]) -> Bool {
  @folder_name is some(wanted) and folded(name) == wanted.bytes
}

// Evens out case, and whether an accented letter is one character or two.
fn fold(text: Str) -> Text { unicode.fold_simple(unicode.nfc(text)) }

// This runs for every file at each keystroke, and most names are ASCII.
fn folded(name: [u8]) -> List<u8> {
  if name.is_ascii() { return name.lower_ascii() }
  fold(name.utf8_lossy()).into_bytes()
}
