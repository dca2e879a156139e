table Word       | typed: Str | pasted: Str {
  keys           | "keys"     | "Keys"
  toms           | "toms"     | "Toms"
  of_tom         | "tom's"    | "Tom’s"
  quoted         | "'no'"     | "‘No’"
  spoken         | "\"no\""   | "“No”"
  with_accent    | "zoë"      | "Zoe\u{308}"
  without_accent | "zoe"      | "Zoe"
}

table Gap    | text: Str {
  space      | " "
  two_spaces | "  "
  tab        | "\t"
  no_break   | "\u{a0}"
}

fn as_typed(words: [Word]) -> Text { words.map(it => Text(it.typed)).join(" ") }

test "two names are the same just when they have the same words, however they were entered" (
  words: List<(Word, Gap)>,
  others: List<Word>,
) {
  pasted = words.map(((word, gap)) => "{word.pasted}{gap.text}").join("")
  meant = words.map(it => it.0)
  expect is_same_name(pasted, as_typed(meant))
  expect is_same_name(pasted, as_typed(others)) == (meant == others)
}
