test "the marks that are left out are just those that Unicode says set the direction" {
  ranges = unicode.property_ranges("Bidi_Control") else panic("that's a property")
  for code in 0..0x3000 {
    c = Char.of(code) else continue
    is_control = ranges.chunks(2).any(range => range[0] <= code <= range[1])
    expect (on_one_line("a{c}b") == "ab") == is_control
  }
}

test "only a witness's name loses its extra spaces" {
  expect on_one_line("Elm  Road") == "Elm  Road"
  expect for_witness(" Ann \u{200f} \u{a0}Lee ") == "Ann Lee"
}

test "a witness with nothing left of their name is a resident" {
  expect for_witness(each("\u{200e}", "\u{2067} \n\u{a0}\u{2069}")) == "a resident"
}
