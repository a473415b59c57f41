import ./samples { cell_cost, day, surveyed_pit }

// The sample plan's phase 1 has two cells.
const first_phase_cost: Money = cell_cost * 2

test "a payment can be cancelled into a shortfall, even once it has been released" {
  var pit = surveyed_pit(paid: 10_000)
  _ = pit.decide(1, 920, day(1))
  pit.cancel_payment(9_080.01)
  expect pit.deposit.paid == 919.99 and pit.deposit.released == 920
  expect pit.phases_being_dug() == [1]
  expect pit.decide(none, 0.01, day(1)) fails :deposit_short
}

test "a pit that owes the county money isn't blank" {
  expect not audit.is_blank(Pit { ..samples.new_pit(), deposit: Deposit { released: 0.01 } })
}
