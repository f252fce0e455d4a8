// How names are written in the complaint. A name can be any text, so one could otherwise add a line
// to the letter, or turn the words after it backward.
import unicode

// Other invisible marks stay, since some scripts spell with them.
pub fn on_one_line(name: Str) -> Text {
  unmarked = unicode.split_where(name, sets_direction).join("")
  lines = unicode.split_where(unmarked, breaks_line).map(line => unicode.trim(line))
  lines.filter(line => not line.is_empty()).join(" ")
}

// Anyone can choose their own name, so it doesn't get to push others along with spaces either.
pub fn for_witness(name: Str) -> Text {
  var tidied = "", follows_space = false
  for c in on_one_line(name).chars {
    is_space = unicode.category(c) is :space_separator
    if not (is_space and follows_space) { tidied.push_char(c) }
    follows_space = is_space
  }

  if tidied.is_empty() { "a resident" } else { tidied }
}

// Unicode calls these Bidi_Control.
fn sets_direction(c: Char) -> Bool {
  c is '\u{61c}' | '\u{200e}' | '\u{200f}' | '\u{202a}'..='\u{202e}' | '\u{2066}'..='\u{2069}'
}

// Whatever ends a line or a paragraph, and a tab.
fn breaks_line(c: Char) -> Bool {
  c is '\t'..='\r' | '\u{1c}'..='\u{1e}' | '\u{85}' | '\u{2028}' | '\u{2029}'
}
