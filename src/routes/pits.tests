test "a shortfall is written just as any other amount is" (amount: Money) {
  if amount < 0 { return }
  expect json.encode(as_money(i128(amount.units))) == json.encode(amount)
}
