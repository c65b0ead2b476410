// The rules on the names of fabrics and of members: which count as the same, and which are refused.
part meanings/naming

import calls
import unicode
import server/store

// ## Names that are the same
// A table finds those through an index, which it fills and reads by these three.

pub fn add_to(edit index: store.Index<Text>, name: Str) {
  (first, second) = keys_of(name)
  index.add(first)
  index.add(second)
}

// The ids of the rows whose names read like this one. A row may come twice.
pub fn find_alike(name: Str, ids_with: fn(Text) -> List<Text>) -> List<Text> {
  (first, second) = keys_of(name)
  ids_with(first) + ids_with(second)
}

// How many read like it, in whichever kind of font that's the most.
pub fn count_alike(name: Str, count_with: fn(Text) -> Int) -> Int {
  (first, second) = keys_of(name)
  max(count_with(first), count_with(second))
}

// Names that read the same on a page share a key. Some fonts draw a Hangul filler as a blank and
// some as nothing, so a name has a key for each. Without one, its two keys are equal.
fn keys_of(name: Str) -> (Text, Text) { (key_of(name, filler: " "), key_of(name, filler: "")) }

fn key_of(name: Str, filler: Str) -> Text {
  // This comes first, or something unseen would keep a letter apart from its accent.
  var visible = ""
  for letter in name.chars {
    if letter is '\u{115f}' | '\u{1160}' | '\u{3164}' | '\u{ffa0}' {
      visible.add(filler)
    } else if is_blank(letter) {
      visible.push(' ')
    } else if not is_unseen(letter) {
      visible.push_char(letter)
    }
  }

  var key = ""
  for letter in unicode.name_key(visible).chars { key.push_char(as_on_a_keyboard(letter)) }
  key.words().list().join(" ")
}

// Braille, music and hieroglyphs have blanks of their own, which Unicode doesn't call spaces.
fn is_blank(letter: Char) -> Bool {
  letter.is_space() or letter is '\u{2800}' | '\u{1d159}' | '\u{13441}' | '\u{13442}'
}

// Pasted text often has a soft hyphen or a direction mark. The ranges are formatting characters
// that Unicode doesn't call ignorable.
fn is_unseen(letter: Char) -> Bool {
  unicode.is_default_ignorable(letter)
    or unicode.category(letter) is :control
    or letter is '\u{fff9}'..='\u{fffc}' | '\u{13430}'..='\u{1343f}'
}

// Phones type curly quotes and long dashes where computers type these.
fn as_on_a_keyboard(letter: Char) -> Char {
  match letter {
    '\u{2018}'..='\u{201b}' | '\u{2bc}' => '\''
    '\u{201c}'..='\u{201f}' => '"'
    '\u{2212}' => '-'
    else => if unicode.category(letter) is :dash_punctuation { '-' } else { letter }
  }
}

// ## Names that are refused

// Why a name can't be given, whatever the others are.
pub table Flaw | advice: Str {
  blank        | "That name is blank. Enter one that can be seen."
  overridden   | "That name has a hidden character that changes its direction. Please type it afresh."
}

// An override can make "yvaN" read as "Navy", which no key would show.
pub fn flaw_in(name: Str) -> Flaw? {
  if name.contains("\u{202d}") or name.contains("\u{202e}") { return :overridden }
  if key_of(name, filler: "").is_empty() { :blank } else { none }
}

pub table Bearer | advice_if_taken: Str {
  fabric         | "The circle already has a fabric with that name. If it's the same cloth, use that one."
  member         | "Someone in the circle already has that name. Try adding an initial."
}

// Fails unless this fabric or member may be given the name. `is_taken` says whether another has it.
pub fn check_new(bearer: Bearer, name: Str, is_taken: Bool) {
  if flaw_in(name) is some(flaw) { fail refusal(bearer, flaw.advice, "name_is_flawed") }
  if is_taken { fail refusal(bearer, bearer.advice_if_taken, "name_in_use") }
}

// A fabric's form shows it at the name's field. The People screen goes by its code.
fn refusal(bearer: Bearer, advice: Str, code: Literal) -> calls.CallError {
  match bearer {
    :fabric => calls.invalid(advice, field: "name")
    :member => calls.invalid(advice).with_code(code)
  }
}
