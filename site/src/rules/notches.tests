fn tried_with(steps: Int) -> List<Amount> { Notches { size: 50, steps }.tried() }

test "every notch is tried, up to 200 steps" {
  expect tried_with(0) == [0] and tried_with(2) == [0, 50, 100]
  expect tried_with(200) == List.filled_by(201, at => Pounds(at * 50))
}

test "beyond that, it's the least stride that leaves 200 steps, and the last notch too" {
  (steps, stride, count, next_to_last): (Int, Int, Int, Amount) = each(
    (201, 2, 102, 10_000),
    (281, 2, 142, 14_000),
    (400, 2, 201, 19_900),
    (401, 3, 135, 19_950),
    (200_000, 1000, 201, 9_950_000),
  )
  tried = tried_with(steps)
  expect tried.size == count and tried[..2] == [0, Pounds(stride * 50)]
  expect tried[count - 2..] == [next_to_last, Pounds(steps * 50)]
}
