test "a walk turns at the end of each row that it goes into" {
  numbers: List<PlotNumber> = [401, 101, 305, 103, 302, 404]
  expect in_walking_order(numbers, number => number) == [101, 103, 305, 302, 401, 404]
}
