// What a fabric is called and what it looks like.

// A form shows the message that follows each `where`.
pub type Title = Text
  where not it.is_blank() and it.char_count() <= 60, "Enter a name of up to 60 characters."

pub type Color = Text where is_hex_color(it), "Choose a color, such as #2b4a7a."

fn is_hex_color(text: Str) -> Bool {
  digits = text.strip_prefix("#") else return false
  digits.size == 6 and digits.bytes.all(digit => digit.to_digit(16) is not none)
}

pub table Print | label: Str {
  solid         | "Solid"
  dots          | "Dots"
  stripes       | "Stripes"
  gingham       | "Gingham"
  sprigs        | "Sprigs"
}

// `ink` is the color of the print, so a solid doesn't show it.
pub data Cloth { name: Title, color: Color, print: Print, ink: Color }
