const sliding = Scale {
  rate: 40,
  steps: [Step { above: 1000, rate: 30 }, Step { above: 3000, rate: 10 }],
}

expect sliding.share_of(-50) == 0
expect sliding.share_of(1000) == 400
expect sliding.share_of(1001) == 400.30
expect sliding.share_of(5000) == 400 + 600 + 200

test "the share is what you get by charging each penny at its own band's rate" (
  first: Rate,
  bands: List<(u8, Rate)>,
  pence: u16,
) {
  var steps = List<Step>(), edge = 0
  for (width, rate) in bands[..min(bands.size, 8)] {
    edge += Int(width) + 1
    steps.push(Step { above: Pounds.units(edge), rate })
  }

  base = Int(pence) % 3000
  var total = 0
  for penny in 1..=base {
    total += (steps.last_where(step => step.above.units < penny)?.rate else first).units
  }

  expect Scale { rate: first, steps }.share_of(Pounds.units(base)).units == (total + 5000) / 10_000
}

test "steps have to rise" {
  expect Steps.of([Step { above: 5, rate: 1 }, Step { above: each(4, 5), rate: 2 }]) is none
}
