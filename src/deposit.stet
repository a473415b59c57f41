// The security that the county holds against the cost of restoring a pit itself.
import ./units { Money }

pub type Amount = Money where it > 0
pub type Release = Money where it >= 0

// More may have been released than is paid, if a payment was cancelled afterwards.
pub data Deposit { paid: Money = 0, released: Money = 0 } where paid >= 0 and released >= 0

// It's negative while the county is owed money back.
pub fn Deposit.retained(self) -> Money {
  claim never panics

  @paid - @released
}

// How much more has to be paid before the deposit covers this cost. With what the county is owed
// back, that can be more than a Money holds.
pub fn Deposit.shortfall_cents(self, cost: Money) -> i128 {
  claim never panics
  claim result == max(cost.units + @released.units - @paid.units, 0)

  max(i128(cost.units) - i128(@retained().units), 0)
}

// How much of the deposit isn't needed to cover this cost.
pub fn Deposit.surplus(self, cost: Money) -> Money {
  require cost >= 0
  claim never panics
  claim result.units == max(@paid.units - @released.units - cost.units, 0)

  if @retained() > cost { @retained() - cost } else { 0 }
}
