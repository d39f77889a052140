fn labels(amounts: [Pounds]) -> List<Text> {
  axis = Axis.covering(amounts)
  axis.ticks().map(tick => axis.label(tick))
}

expect labels([-4800, 2400]) == ["−£6k", "−£4k", "−£2k", "£0", "£2k", "£4k"]
expect labels([1500]) == ["£0", "£500", "£1,000", "£1,500"]
expect labels([0, 0]) == ["£0", "£1"]

test "every amount is on the chart" (pence: List<i32>) {
  amounts = pence.map(amount => Pounds.units(amount))
  axis = Axis.covering(amounts)
  expect amounts.all(amount => 0.0 <= axis.depth_of(amount) <= 100.0)
  expect axis.ticks().size <= most_gaps + 2
}

// The ticks of an axis for these amounts, once it has taken in a loss.
fn extended(amounts: [Pounds], loss: Amount) -> Text? {
  axis = try Axis.covering(amounts).taking_in(loss)
  axis.ticks().map(tick => axis.label(tick)).join(" ")
}

expect extended([-5700, 8800], 10_000) == "−£10k −£5k £0 £5k £10k"
expect extended([-5700, 8800], 10_000.01) == "−£15k −£10k −£5k £0 £5k £10k"
expect extended([-5700, 8800], 20_000) == "−£20k −£15k −£10k −£5k £0 £5k £10k"
expect extended([-5700, 8800], 20_000.01) is none
expect extended([-4800, 2400], 12_000) == "−£15k −£10k −£5k £0 £5k"
expect extended([1500], 0) == "£0 £500 £1,000 £1,500"
expect extended([1500], 0.01) is none

test "an extended axis has its loss, and a few round ticks" (pence: List<i32>, percent: u8) {
  plain = Axis.covering(pence.map(amount => Pounds.units(amount / 10)))
  loss = Pounds.units(-plain.low * Int(percent))
  found = plain.taking_in(loss)
  expect (found is none) == (percent > 200 and plain.low < 0)
  axis = found else return
  expect 0.0 <= axis.depth_of(-loss) <= 100.0
  expect axis.ticks().has(0) and axis.ticks().size <= most_gaps + 2
  expect "{axis.step}".replace("0", "") is "1" | "2" | "5"
}
