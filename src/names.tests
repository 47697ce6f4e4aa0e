test "full-width and half-width spellings are one name" {
  expect Name.read("Ｐ－１") == Name { spelling: "P-1" }
  expect Name.read("ｶｺﾞ7") == Name { spelling: "カゴ7" }
  expect Name.read("品川") == Name { spelling: "品川" }
}

test "a name is one visible word" {
  expect Name.read(each("", "a b", "a\u{3000}b", "a\nb", "\u{1b}[2J", "a\u{200b}")) is none
}

test "a name reads back from its text" (text: Text) {
  if Name.read(text) is some(name) { expect Name.read("{name}") == name }
}
