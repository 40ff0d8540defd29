// Lengths, as engineers enter and read them.

pub type Meters = Decimal(2)
