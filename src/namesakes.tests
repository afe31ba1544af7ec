test "an invisible character is ignored even inside a word, and isn't taken for a space" {
  unseen = each("\u{200b}", "\u{200c}", "\u{200d}", "\u{2060}", "\u{feff}")
  names: List<Text> = ["MaryAnn", "Mary{unseen}Ann", "Mary Ann", "Mary {unseen} Ann"]
  expect numbered(names.map(tidied))
    == ["MaryAnn", "Mary{unseen}Ann (2)", "Mary Ann", "Mary Ann (2)"]
}

test "nothing more is ignored" {
  // These have a Cyrillic A, a soft hyphen and the neighbors of the characters that are ignored.
  names: List<Text> = [
    "Ann",
    "ann",
    "A nn",
    "\u{410}nn",
    "An\u{ad}n",
    "Ann\u{200e}",
    "Ann\u{2061}",
    "Zo\u{eb}",
    "Zoe\u{308}",
  ]
  expect numbered(names.map(tidied)) == names
}

test "names that have nothing to see are numbered too" {
  expect numbered(["\u{200b}", "\u{a0}", "(2)"].map(tidied)) == ["", " (3)", "(2)"]
}
