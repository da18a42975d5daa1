table Space | text: Str {
  plain     | " "
  tab       | "\t"
  no_break  | "\u{a0}"
  thin      | "\u{2009}"
  wide      | "\u{3000}"
}

table Hidden    | text: Str {
  nothing       | ""
  control       | "\u{1}"
  soft_hyphen   | "\u{ad}"
  zero_width    | "\u{200b}"
  joiner        | "\u{200d}"
  left_to_right | "\u{200e}"
  filler        | "\u{3164}"
  selector      | "\u{fe0f}"
  tag           | "\u{e0041}"
}

test "no spacing or hidden character disguises a name" (
  hidden: [Hidden; 8],
  gap: (Space, List<Space>),
) {
  spaces = gap.0.text + gap.1.map(it => Text(it.text)).join("")
  parts: [Str] = ["", "z", "O", "e", "\u{308}", spaces, "Li", spaces]
  var disguised = ""
  for at, part in parts { disguised += part + hidden[at].text }
  expect key(disguised) == "zoë li"
  expect not is_readable(hidden[0].text + spaces + hidden[1].text)
}
