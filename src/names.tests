test "case, spaces and apostrophes don't make a new species" {
  var spellings = Spellings.new()
  expect spellings.species(" Cassin's Vireo ") == "Cassin's Vireo"
  expect spellings.species(each("cassin’s  VIREO", "Cassin's\u{a0}Vireo")) == "Cassin's Vireo"
  expect spellings.species("Cassin's Finch") == "Cassin's Finch"
}

test "a group, a choice or a hybrid isn't one species" {
  expect not is_one_species(each("gull sp.", "Gull SP", "A/B Scaup", "A; B", "A x B", "A × B"))
  expect is_one_species(each("Xantus's Murrelet", "Fox Sparrow", "Ibis", "Spinetail"))
}

test "any kind of space separates words" {
  name = "gull{each("\u{a0}", "\u{2003}", "\u{202f}", "\t", "  ")}sp."
  expect key(name) == "gull sp."
  expect not is_one_species(name)
}
