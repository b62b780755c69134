test "names that begin alike get different tags" {
  names: List<Text> = ["anna", "bo", "annette"]
  expect List.filled_by(3, seat => tag(names, seat)) == ["an1", "bo", "an3"]
  expect purses(Market(3), names) == "Cash: anna (an1) $100, bo $100, annette (an3) $100."
}
