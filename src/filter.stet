// Which files to count, going by their names.
import unicode

// The texts are folded, as by `fold`.
pub type Filter = everything | extension(Text) | part_of_name(Text)

// Reads what the user typed. ".mp4" and "*.mp4" are extensions, and anything else is a part of a
// name.
pub fn Filter.new(typed: Str) -> Filter {
  text = fold(typed.trim_prefix("*"))
  if text.is_empty() { return :everything }
  if text.starts_with(".") and text.size > 1 { :extension(text) } else { :part_of_name(text) }
}

pub fn Filter.matches(self, name: [u8]) -> Bool {
  match self {
    :everything => true
    :extension(ending) => folded(name).ends_with(ending)
    :part_of_name(part) => folded(name).contains(part)
  }
}

// Evens out case, and whether an accented letter is one character or two.
fn fold(text: Str) -> Text { unicode.fold_simple(unicode.nfc(text)) }

// This runs for every file at each keystroke, and most names are ASCII.
fn folded(name: [u8]) -> List<u8> {
  if name.is_ascii() { return name.lower_ascii() }
  fold(name.utf8_lossy()).into_bytes()
}
