import ./fixtures { commission, guarantee, numbered, percentage, posters, recovery, technician }

test "a deal can't repeat its guarantee, its percentage or a recovery" {
  clause = each(guarantee(100), percentage(40), recovery(posters))
  expect Terms.of(numbered([clause, commission(4), clause])) is none
}

test "a cap doesn't make room for a second recovery of the same cost" {
  expect Terms.of(numbered([recovery(posters, cap: 10), recovery(posters)])) is none
}

test "a deal can have several fees, and recover several costs" {
  clauses = [commission(4), commission(4), recovery(posters), recovery(technician)]
  expect Terms.of(numbered(clauses)) is not none
}
