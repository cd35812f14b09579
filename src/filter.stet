// Which files to count, going by their names.
import unicode

// The texts are case-folded.
pub type Filter = everything | extension(Text) | part_of_name(Text)

// Reads what the user typed. ".mp4" and "*.mp4" are extensions, and anything else is a part of a
// name.
pub fn Filter.new(typed: Str) -> Filter {
  text = unicode.fold_simple(typed.trim_prefix("*"))
  if text.is_empty() { return :everything }
  if text.starts_with(".") and text.size > 1 { :extension(text) } else { :part_of_name(text) }
}

pub fn Filter.matches(self, name: [u8]) -> Bool {
  match self {
    :everything => true
    :extension(ending) => folded(name).ends_with(ending)
    :part_of_name(part) => folded(name).contains(part)
  }
}

// This runs for every file at each keystroke, and most names are ASCII.
fn folded(name: [u8]) -> List<u8> {
  if name.is_ascii() { return name.lower_ascii() }
  unicode.fold_simple(name.utf8_lossy()).into_bytes()
}
