// When two fabrics' names count as the same. Members' names are compared in this way too.
import unicode

// Names that read the same on a page have the same key. A page draws any run of spaces as one, and
// draws nothing for a soft hyphen or a direction mark, which pasted text often has.
pub fn key_of(name: Str) -> Text {
  var visible = ""
  for letter in unicode.name_key(name).chars {
    if unicode.is_default_ignorable(letter) { continue }
    visible.push_char(if letter.is_space() { ' ' } else { letter })
  }

  visible.words().list().join(" ")
}

// Why a name can't be given, whatever the others are.
pub table Flaw | advice: Str {
  blank        | "That name is blank. Enter one that can be seen."
  overridden   | "That name has a hidden character that changes its direction. Please type it afresh."
}

// An override can make "yvaN" read as "Navy", which no key would show.
pub fn flaw_in(name: Str) -> Flaw? {
  if name.contains("\u{202d}") or name.contains("\u{202e}") { return :overridden }
  if key_of(name).is_empty() { :blank } else { none }
}
