// The names of stations, cages and parcels.
import unicode

// A name has one spelling, or a parcel could be taken in under two, and have a keeper for each.
pub type Name { spelling: Text }

pub Name is Ordered

pub Name is Shown {
  fn text(self) -> Text { @spelling }
}

pub Name is FromText {
  misfit = "has to be one word of visible characters"

  // A Japanese keyboard may type Ｐ１ for P1, or ｶｺﾞ for カゴ. NFKC makes each pair the same.
  fn read(text: Str) -> Name? {
    Name.checked(if text.is_ascii() { copy text } else { unicode.nfkc(text) })
  }
}

fn Name.checked(take spelling: Text) -> Name? {
  if spelling.is_empty() { return none }
  for character in spelling.chars {
    if not is_visible(character) { return none }
  }

  Name { spelling }
}

fn is_visible(character: Char) -> Bool {
  if character is '!'..='~' { return true }
  unicode.is_printable(character)
    and not character.is_space()
    and not unicode.is_default_ignorable(character)
}
