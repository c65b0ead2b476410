// What a fabric is called and what it looks like.
import colors { Color }

// A form shows the message that follows each `where`.
pub type Title = Text
  where not it.is_blank() and it.char_count() <= 60, "Enter a name of up to 60 characters."

// Fabrics are numbered from 1. A number can go in a drawing's styles, where text can't.
pub type FabricId = Int

pub table Print | label: Str {
  solid         | "Solid"
  dots          | "Dots"
  stripes       | "Stripes"
  gingham       | "Gingham"
  sprigs        | "Sprigs"
}

// `ink` is the color of the print, so a solid doesn't show it.
pub data Cloth { name: Title, color: Color, print: Print, ink: Color }
