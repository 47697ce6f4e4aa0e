// The names of stations, cages and parcels.
import unicode

// A name has one spelling, or a parcel could be taken in under two, and have a keeper for each.
pub type Name { spelling: Text }

pub Name is Ordered

pub Name is Shown {
  fn text(self) -> Text { @spelling }
}

pub Name is FromText {
  misfit = "has to be one word of visible characters, with none like ②, ², Ⅱ or ㈱"

  // A Japanese keyboard may type Ｐ１ for P1, or ｶｺﾞ for カゴ. NFKC makes each pair the same. It
  // would also make P1② into P12, which may be another parcel, so such a name is refused.
  fn read(text: Str) -> Name? {
    spelling = if text.is_ascii() { copy text } else { unicode.nfkc(text) }
    if spelling != text and text.char_list().any(is_look_alike) { return none }
    Name.checked(spelling)
  }
}

// Whether NFKC changes more than the character's width or its NFC spelling. Half-width Hangul
// counts, since NFKC goes on to join those letters into syllables.
fn is_look_alike(character: Char) -> Bool {
  is_width_form = character is '\u{ff01}'..='\u{ff9f}' | '\u{ffe0}'..='\u{ffee}'
  not is_width_form and unicode.nfkc("{character}") != unicode.nfc("{character}")
}

fn Name.checked(take spelling: Text) -> Name? {
  if spelling.is_empty() { return none }
  for character in spelling.chars {
    if not is_visible(character) { return none }
  }

  Name { spelling }
}

fn is_visible(character: Char) -> Bool {
  if character is '!'..='~' { return true }
  unicode.is_printable(character)
    and not character.is_space()
    and not unicode.is_default_ignorable(character)
}
