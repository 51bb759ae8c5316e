import ./helpers { place }

test "case and spaces around a part don't matter" {
  expect parse(" US / québec") == parse("us/QUÉBEC ")
  expect place("US/New York") == ["us", "new york"]
}

test "a blank part is refused" {
  expect parse(each("", " ", "US/", "/US", "US/ /Marin")) is none
}

test "places overlap if one is inside the other" {
  expect overlap(place("US/Oregon/Bend"), place("US/Oregon"))
  expect overlap(place("US"), place("US/Oregon"))
  expect not overlap(place("US/Ohio"), place("US/Oregon"))
  expect not overlap(place("US/Georgia"), place("Georgia"))
  expect not overlap(place("Nigeria"), place("Niger"))
}
