import ./rules/fixtures { fee, guarantee, numbered, percentage, posters, recovery, small_run }
import ./rules/scale { Step }
import ./rules/settlement { settle }

// The working of the last clause, when 500 tickets have taken £5,000.
fn working(clauses: [Clause]) -> Text {
  run = small_run()
  settlement = settle(numbered(clauses), run.costs, run.sellout().sales(500))
  explain(settlement.lines[clauses.size - 1], run, settlement.sales)
}

expect working([guarantee(1000), fee(:of_remainder(2.5))]) == "2.5% of the £4,000 left"
expect working([fee(:per_ticket(0.20))]) == "£0.20 each on 500 tickets"
expect working([percentage(40), guarantee(2500)]) == "Tops the percentage up to £2,500"
expect working([percentage(40), guarantee(1500)]) == "The percentage has already met the £1,500"
expect working([percentage(40), guarantee(1500, is_on_top: true)]) == "Due whatever the takings"
expect working([recovery(posters, cap: 150)]) == "Capped, so £250 isn’t recovered"

expect working([:percentage(Scale { rate: 40, steps: [Step { above: 1000, rate: 30 }] })])
  == "40%, then 30% above £1,000. On £5,000 that’s £1,600"
