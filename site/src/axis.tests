fn labels(amounts: [Pounds]) -> List<Text> {
  axis = Axis.covering(amounts)
  axis.ticks().map(tick => axis.label(tick))
}

expect labels([-4800, 2400]) == ["−£6k", "−£4k", "−£2k", "£0", "£2k", "£4k"]
expect labels([1500]) == ["£0", "£500", "£1,000", "£1,500"]
expect labels([0, 0]) == ["£0", "£1"]

test "every amount is on the chart" (pence: List<i32>) {
  amounts = pence.map(amount => Pounds.units(amount))
  axis = Axis.covering(amounts)
  expect amounts.all(amount => 0.0 <= axis.depth_of(amount) <= 100.0)
  expect axis.ticks().size <= most_gaps + 2
}
