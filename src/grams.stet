// Weights are exact, in whole tenths of a gram.
pub type Grams = Decimal(1)

// What one hopper holds.
pub type Portion = Grams where it > 0
