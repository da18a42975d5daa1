table Space | text: Str {
  plain     | " "
  tab       | "\t"
  no_break  | "\u{a0}"
  thin      | "\u{2009}"
  wide      | "\u{3000}"
}

table Hidden    | text: Str {
  nothing       | ""
  control       | "\u{1}"
  soft_hyphen   | "\u{ad}"
  zero_width    | "\u{200b}"
  joiner        | "\u{200d}"
  left_to_right | "\u{200e}"
  filler        | "\u{3164}"
  selector      | "\u{fe0f}"
  tag           | "\u{e0041}"
}

test "no spacing or hidden character disguises a name" (
  hidden: [Hidden; 8],
  gap: (Space, List<Space>),
) {
  spaces = gap.0.text + gap.1.map(it => Text(it.text)).join("")
  parts: [Str] = ["", "z", "O", "e", "\u{308}", spaces, "Li", spaces]
  var disguised = ""
  for at, part in parts { disguised += part + hidden[at].text }
  expect key(disguised) == "zoëli"
  expect not is_readable(hidden[0].text + spaces + hidden[1].text)
}

// Every character that NOTES.md says doesn't count. It's read from Unicode's lists of ranges, which
// `key` doesn't use.
fn blanks() -> Set<Int> {
  var codes = Set.of([0x2800, 0xfffc, 0x1d159])

  // Stet's stand-ins for bytes that aren't text
  for code in 0x10fe80..=0x10feff { codes.add(code) }
  for property in ["White_Space", "Format", "Default_Ignorable_Code_Point", "Control"] {
    for range in (unicode.property_ranges(property) else never).chunks(2) {
      for code in range[0]..=range[1] { codes.add(code) }
    }
  }

  codes
}

test "of all Unicode's characters, just the blanks can be added to a name and leave it the same" {
  set_time_limit(5m)
  blank = blanks()
  var misjudged = List<Text>()
  for code in 0..=0x10ffff {
    char = Char.of(code) else continue
    is_right = if blank.has(code) {
      key("{char}Zoe{char}\u{308} {char}L{char}i{char}") == key("ZoëLi")
        and not is_readable("{char}")
    } else {
      key("A{char}") != key("A")
    }

    if not is_right { misjudged.push(code.hex(4)) }
  }

  expect misjudged == []
}
