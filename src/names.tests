// The characters that no name may have, from Unicode's own lists where it has one.
fn hidden_codes() -> Set<Int> {
  var codes = Set.of([0x2800, 0xfffc, 0x16fe4, 0x1d159])
  for property in [
    "Control",
    "Format",
    "White_Space",
    "Default_Ignorable_Code_Point",
    "Noncharacter_Code_Point",
  ] {
    ranges = unicode.property_ranges(property) else panic("Unicode has this property")
    for range in ranges.chunks(2) {
      for code in range[0]..=range[1] { codes.add(code) }
    }
  }

  codes
}

test "of all of Unicode's characters, just the hidden ones are kept out of names" {
  hidden = hidden_codes()
  var misjudged = List<Text>()
  for code in 0..=0x10ffff {
    c = Char.of(u32(code)) else continue
    if (Name.of("A{c}") is none) != (hidden.has(code) or c.is_unsafe_to_print()) {
      misjudged.push(code.hex(4))
    }
  }

  expect misjudged == []
}
