// Amounts are whole numbers of a currency's smallest unit, such as cents, or yen.

// A code such as "USD".
pub type Currency = Text
  where it.size == 3 and it.bytes.all(byte => byte is 'A'..='Z'), "must be three capital letters"

pub const max_price = 1_000_000_000

// What one game costs.
pub type Price = Int where 0 <= it <= max_price

expect Currency.of("JPY") is not none
expect Currency.of("usd") is none
expect Currency.of("EURO") is none
