test "case, spaces and apostrophes don't make a new species" {
  var spellings = Spellings.new()
  expect spellings.species(" Cassin's Vireo ") == "Cassin's Vireo"
  expect spellings.species(each("cassin’s  VIREO", "Cassin's\u{a0}Vireo")) == "Cassin's Vireo"
  expect spellings.species("Cassin's Finch") == "Cassin's Finch"
}
