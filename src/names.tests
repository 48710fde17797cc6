test "a name loses the spaces at its ends, and nothing else" {
  expect name_of(each("C2", "C2 ", " C2", " \tC2  ")) == "C2"
  expect name_of(" c 02 ") == "c 02" and name_of(" ") == ""
}

test "text that has a space at either end isn't a name" {
  expect Name.of(each("T0-1 ", " T0-1", " ")) is none
}
