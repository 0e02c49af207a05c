import calckeys/fixed_point { FixedPoint }

pub type Usd = Decimal(2)

pub const dollars = FixedPoint<Usd> {}
