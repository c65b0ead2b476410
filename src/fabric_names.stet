// When two fabrics' names count as the same. Members' names are compared in this way too.
import unicode

// Names that read the same on a page share a key. Some fonts draw a Hangul filler as a blank and
// some as nothing, so a name has a key for each. Without one, its two keys are equal.
pub fn keys_of(name: Str) -> (Text, Text) { (key_of(name, filler: " "), key_of(name, filler: "")) }

pub spec fn read_alike(a: Str, b: Str) -> Bool {
  (ours, theirs) = (keys_of(a), keys_of(b))
  ours.0 == theirs.0 or ours.0 == theirs.1 or ours.1 == theirs.0 or ours.1 == theirs.1
}

fn key_of(name: Str, filler: Str = "") -> Text {
  // This comes first, or something unseen would keep a letter apart from its accent.
  var visible = ""
  for letter in name.chars {
    if letter is '\u{115f}' | '\u{1160}' | '\u{3164}' | '\u{ffa0}' {
      visible.add(filler)
    } else if is_blank(letter) {
      visible.push(' ')
    } else if not is_unseen(letter) {
      visible.push_char(letter)
    }
  }

  var key = ""
  for letter in unicode.name_key(visible).chars { key.push_char(as_on_a_keyboard(letter)) }
  key.words().list().join(" ")
}

// Braille, music and hieroglyphs have blanks of their own, which Unicode doesn't call spaces.
fn is_blank(letter: Char) -> Bool {
  letter.is_space() or letter is '\u{2800}' | '\u{1d159}' | '\u{13441}' | '\u{13442}'
}

// Pasted text often has a soft hyphen or a direction mark. The ranges are formatting characters
// that Unicode doesn't call ignorable.
fn is_unseen(letter: Char) -> Bool {
  unicode.is_default_ignorable(letter)
    or unicode.category(letter) is :control
    or letter is '\u{fff9}'..='\u{fffc}' | '\u{13430}'..='\u{1343f}'
}

// Phones type curly quotes and long dashes where computers type these.
fn as_on_a_keyboard(letter: Char) -> Char {
  match letter {
    '\u{2018}'..='\u{201b}' | '\u{2bc}' => '\''
    '\u{201c}'..='\u{201f}' => '"'
    '\u{2212}' => '-'
    else => if unicode.category(letter) is :dash_punctuation { '-' } else { letter }
  }
}

// Why a name can't be given, whatever the others are.
pub table Flaw | advice: Str {
  blank        | "That name is blank. Enter one that can be seen."
  overridden   | "That name has a hidden character that changes its direction. Please type it afresh."
}

// An override can make "yvaN" read as "Navy", which no key would show.
pub fn flaw_in(name: Str) -> Flaw? {
  if name.contains("\u{202d}") or name.contains("\u{202e}") { return :overridden }
  if key_of(name).is_empty() { :blank } else { none }
}
