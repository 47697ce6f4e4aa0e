test "full-width and half-width spellings are one name" {
  expect Name.read("Ｐ－１") == Name { spelling: "P-1" }
  expect Name.read("ｶｺﾞ7") == Name { spelling: "カゴ7" }
  expect Name.read("品川") == Name { spelling: "品川" }
}

test "a name is one visible word" {
  expect Name.read(each("", "a b", "a\u{3000}b", "a\nb", "\u{1b}[2J", "a\u{200b}")) is none
}

test "a name reads back from its text" (text: Text) {
  if Name.read(text) is some(name) { expect Name.read("{name}") == name }
}

// The <wide> and <narrow> pairs of UnicodeData.txt, beyond ASCII's. It leaves out the forms whose
// ordinary character NFKC would replace in turn, which are ￣ and half-width Hangul.
const width_pairs: List<(Text, Text)> = [
  ("｟｠｡｢｣､･ｦｧｨｩｪｫｬｭｮｯｰｱｲ", "⦅⦆。「」、・ヲァィゥェォャュョッーアイ"),
  ("ｳｴｵｶｷｸｹｺｻｼｽｾｿﾀﾁﾂﾃﾄﾅﾆ", "ウエオカキクケコサシスセソタチツテトナニ"),
  ("ﾇﾈﾉﾊﾋﾌﾍﾎﾏﾐﾑﾒﾓﾔﾕﾖﾗﾘﾙﾚ", "ヌネノハヒフヘホマミムメモヤユヨラリルレ"),
  ("ﾛﾜﾝﾞﾟ￠￡￢￤￥￦￨￩￪￫￬￭￮", "ロワン\u{3099}\u{309a}¢£¬¦¥₩│←↑→↓■○"),
]

const ordinary_widths = Map.of_pairs(width_pairs.flat_map(((forms, ordinary)) => {
  List.filled_by(forms.char_count(), at => (forms.char_list()[at], ordinary.char_list()[at]))
}))

fn character_at(code: Int) -> Char { Char.of(u32(code)) else panic("it isn't a surrogate") }

// Two labels differ only by width and NFC spelling if this gives the same text for both.
fn plain_spelling(label: Str) -> Text {
  var plain = ""
  for character in label.chars {
    plain.push_char(match character {
      '！'..='～' => character_at(Int(character) - 0xfee0)
      else => ordinary_widths.get(character) else character
    })
  }

  unicode.nfc(plain)
}

fn check_label(label: Str) {
  plain = plain_spelling(label)
  is_word = not plain.is_empty() and plain.char_list().all(is_visible)
  expected: Name? = if is_word and unicode.nfkc(plain) == plain {
    Name { spelling: plain }
  } else {
    none
  }

  expect (label, Name.read(label)) == (label, expected)
}

// The planes above these have nothing that's visible.
test "no character is folded by more than width and NFC, or refused without cause" {
  for code in 0..0x40000 {
    if code is not 0xd800..=0xdfff { check_label("{character_at(code)}") }
  }
}

// These combine, reorder or look alike.
const awkward =
  "P2Ｐ２②²Ⅱ㈱株カｶガﾞ゛\u{3099}eｅé\u{301}\u{323}ſ\u{307}ẛÅ\u{212b}神\u{fa19}가ᄀㄱﾡￂ".char_list()

test "two labels are one name only if they differ by just width and NFC" {
  for first in awkward {
    for second in awkward {
      for third in awkward { check_label("{first}{second}{third}") }
    }
  }
}

test "a name that an older journal holds, which is in NFKC, reads as it's printed" (typed: Text) {
  printed = unicode.nfkc("{typed}{each(awkward)}")
  expect Name.read(printed) == Name.checked(printed)
}
