// The units that a pit is measured and priced in. All of them are exact. The ranges keep every
// total within an Int, even on the largest grid.

pub type Metres = Decimal(3)
pub type CubicMetres = Decimal(3)
pub type Money = Decimal(2)

pub type Height = Metres where -500 <= it <= 5_500
pub type Depth = Metres where 0 <= it <= 10
