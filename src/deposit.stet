// The security that the county holds against the cost of restoring a pit itself.
import ./units { Money }

pub type Amount = Money where it > 0
pub type Release = Money where it >= 0

pub data Deposit { paid: Money = 0, released: Money = 0 } where 0 <= released <= paid

pub fn Deposit.retained(self) -> Money { @paid - @released }

// How much more has to be paid before the deposit covers this cost.
pub fn Deposit.shortfall(self, cost: Money) -> Money { max(cost - @retained(), 0) }

// How much of the deposit isn't needed to cover this cost.
pub fn Deposit.surplus(self, cost: Money) -> Money { max(@retained() - cost, 0) }
