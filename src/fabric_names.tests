type Gap = space | two_spaces | tab | no_break | wide
type Unseen = nothing | soft_hyphen | zero_width | direction_mark

table Gap.text(self) -> Str {
  :space      => " "
  :two_spaces => "  "
  :tab        => "\t"
  :no_break   => "\u{a0}"
  :wide       => "\u{3000}"
}

table Unseen.text(self) -> Str {
  :nothing        => ""
  :soft_hyphen    => "\u{ad}"
  :zero_width     => "\u{200b}"
  :direction_mark => "\u{200e}"
}

test "a name's key is its words, however they're spaced or pasted" (
  words: List<(Gap, Unseen, u8)>,
  end: Gap,
) {
  typed = words.map(((gap, unseen, n)) => "{unseen.text()}{gap.text()}É{unseen.text()}cru{n}")
  expect key_of("{typed.join("")}{end.text()}") == words.map(((_, _, n)) => "écru{n}").join(" ")
}
