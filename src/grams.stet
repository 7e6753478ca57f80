// Weights are exact, in whole tenths of a gram.
pub type Grams = Decimal(1)

// What one hopper holds.
pub type Portion = Grams where it > 0

// What a bag holds above its label.
pub type Giveaway = Grams where it >= 0
