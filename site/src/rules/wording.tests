fn opening(text: Str, is_local: Bool) -> Text {
  doubt(Called { text, is_local }).replace(" are themselves uncertain.", "")
}

test "a living thing's own name has just its first letter made a capital" {
  (name, expected) = each(
    ("ravens", "Ravens"),
    ("snow BUNTINGS", "Snow BUNTINGS"),
    ("łiwe", "Łiwe"),
    ("e\u{301}lans", "E\u{301}lans"),
    ("  ravens ", "  Ravens "),
    ("\u{200b}“ravens”", "\u{200b}“Ravens”"),
  )
  expect opening(name, false) == expected
}

test "a name that doesn't begin with a small letter begins its sentence as it is" {
  name = each("Ravens", "ᓇᑦᑎᖅ nattiq", " ᓇᑦᑎᖅ", "9-spined sticklebacks", "(Natsiq)")
  expect opening(name, each(false, true)) == name
}

test "a word goes before a small letter that can't be made a capital" {
  (name, is_local) = each(
    ("natsiq", true),
    (" 'natsiq'", true),
    ("iqaluk (Arctic cod)", true),
    ("ĸupanuat", false),
    ("ⓐᓇᑦᑎᖅ", true),
    ("\u{200b}", false),
  )
  expect opening(name, is_local) == "Here, {name}"
}

test "only the name that begins a sentence gets a capital" {
  expect reason(:to_food, :more, Called { text: "ravens", is_local: false }, "eggs")
    == "Ravens eat eggs, so fewer eggs would get eaten."
}

test "whatever a local name is, it's whole in a sentence that has no small first letter" (
  text: Text,
  is_local: Bool,
) {
  said = doubt(Called { text, is_local })
  expect not unicode.is_lower(said.chars.list()[0])
  if is_local { expect said.contains(text) }
}

test "choices are only numbered if two of them read alike" {
  distinct: List<Text> = ["Directly", "Through Iqaluk", "Through iqaluk"]
  expect told_apart(distinct) == distinct
  twin = each("Through Élan", "Through  Élan ", "Through \u{200b}Élan", "Through E\u{301}lan")
  expect told_apart(["Directly", "Through Élan", twin])
    == ["1. Directly", "2. Through Élan", "3. {twin}"]
}
