pub type Usd = Decimal(2)

// What it costs to replace one stake.
pub type Price = Usd where 0 <= it <= 10_000, "Enter a price from 0 to 10,000."

// How a charge stands. It's owed unless it has been waived.
pub table Standing | label: Str {
  charged          | "Charged"
  disputed         | "Disputed"
  upheld           | "Upheld"
  waived           | "Waived"
}
