import ./helpers { place }

test "case and spaces around a part don't matter" {
  expect parse(" US / québec") == parse("us/QUÉBEC ")
  expect place("US/New York") == ["us", "new york"]
}

test "a blank part is refused" {
  expect parse(each("", " ", "US/", "/US", "US/ /Marin")) is none
}

fn overlap(first: Place, second: Place) -> Bool {
  find_meeting([first], each => each, second) == [0]
}

test "places overlap if one is inside the other" {
  expect overlap(place("US/Oregon/Bend"), place("US/Oregon"))
  expect overlap(place("US"), place("US/Oregon"))
  expect not overlap(place("US/Ohio"), place("US/Oregon"))
  expect not overlap(place("US/Georgia"), place("Georgia"))
  expect not overlap(place("Nigeria"), place("Niger"))
}

test "a location finds the places around it and inside it, and no others" {
  listed = ["UK", "US", "US/Ohio", "US/Ohio/Akron", "US/Ohio/Kent", "US/Ohio Valley", "US/Utah"]
  found = find_meeting(listed.map(text => place(text)), each => each, place("US/Ohio"))
  expect found == [1, 2, 3, 4]
}
