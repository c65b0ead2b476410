import random { Rng }
import ./state { are_same_name }

// Something that a reader sees in a name. The two a's are from different alphabets.
type Sign = a | cyrillic_a | e | e_acute | blank | apostrophe | quote | dash

// Each way to type it. The lists come from Unicode, and from what Chromium draws with no ink.
fn Sign.spellings(self) -> List<Text> {
  match self {
    :a => one_each("aA")
    :cyrillic_a => one_each("\u{430}\u{410}")
    :e => one_each("eE")
    :e_acute => ["é", "É", "e\u{301}", "E\u{301}"]
    :blank => having("White_Space") + one_each("\u{2800}\u{1d159}") + fillers()
    :apostrophe => one_each("'‘’‚‛ʼ")
    :quote => one_each("\"“”„\u{201f}")
    :dash => having("Dash_Punctuation") + one_each("\u{2212}")
  }
}

fn unseen() -> List<Text> {
  ignorable = having("Default_Ignorable_Code_Point").filter(it => not fillers().has(it))
  ignorable.filter(it => it < "\u{e0000}") + one_each("\0\u{7f}\u{fff9}\u{fffb}\u{fffc}\u{e0041}")
}

// Some fonts draw these as blanks, and some as nothing.
fn fillers() -> List<Text> { one_each("\u{115f}\u{1160}\u{3164}\u{ffa0}") }

fn one_each(letters: Str) -> List<Text> {
  var all = List<Text>()
  for letter in letters.chars { all.push("{letter}") }
  all
}

fn having(property: Str) -> List<Text> {
  var all = List<Text>()
  for range in (unicode.property_ranges(property) else panic("there's no {property}")).chunks(2) {
    for code in range[0]..=range[1] { all.push("{Char(u32(code))}") }
  }

  all
}

const hidden = unseen()

// Something unseen may come after any character, so even between a letter and its accent.
fn spell(edit rng: Rng, signs: [Sign]) -> Text {
  var name = ""
  for sign in signs {
    spellings = sign.spellings()
    for letter in spellings[rng.below(spellings.size)].chars {
      name.push_char(letter)
      if rng.below(3) == 0 { name.add(hidden[rng.below(hidden.size)]) }
    }
  }

  name
}

// Blanks are only seen between words, and several look like one.
fn words_of(signs: [Sign]) -> List<Text> {
  signs
    .map(it => if it is :blank { " " } else { "{it.name}," })
    .join("")
    .words()
    .list()
    .map(it => Text(it))
}

test "a name's key is its words, however they're spaced or pasted" (numbers: List<u8>, seed: u32) {
  var rng = random.new(seed), typed = draw_gap(edit rng)
  for number in numbers {
    typed.add("{spell(edit rng, [:e_acute])}cru{number}{draw_gap(edit rng)}")
  }

  expect key_of(typed, filler: " ") == numbers.map(number => "écru{number}").join(" ")
}

fn draw_gap(edit rng: Rng) -> Text {
  blanks = List.filled(1 + rng.below(2), Sign.blank)
  "{hidden[rng.below(hidden.size)]}{spell(edit rng, blanks)}"
}

type Signs = List<Sign> where it.size <= 6

test "two names are the same just when they read the same, however each is typed" (
  signs: Signs,
  changed: Sign,
  seed: u32,
) {
  var rng = random.new(seed), others = signs + [:e]
  first = spell(edit rng, others)
  expect are_same_name(first, spell(edit rng, others))

  others[rng.below(others.size)] = changed
  second = spell(edit rng, others + [:blank])
  if not fillers().any(it => "{first}{second}".contains(it))
      and others.any(it => it is not :blank) {
    expect are_same_name(first, second) == (words_of(others) == words_of(signs + [:e]))
  }
}

test "every spelling of a sign is the same as its first, and nothing unseen makes a difference" {
  for sign in Sign.all {
    spellings = sign.spellings()
    for it in spellings { expect are_same_name("a{spellings[0]}a", "a{it}a") }
  }

  for it in hidden + fillers() { expect are_same_name("aéa", "ae{it}\u{301}a") }
}
