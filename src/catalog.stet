// The games that developers sell on the store.
import ./money { Currency, Price }

pub type Title = Text
  where not it.is_blank() and it.char_count() <= 200, "must be 1 to 200 characters"

// A game's regional prices. There's room for every currency in use.
pub type Prices = Map<Currency, Price> where 1 <= it.size <= 200, "must have 1 to 200 currencies"

pub type Included = List<Text> where it.size <= 100

pub data Game {
  developer: Text,
  developer_name: Text,  // A member's name never changes.
  title: Title,
  prices: Prices,
  // The ids of all that an edition includes, directly or through another edition. They're older
  // games by the same developer, and they never change, so no edition can include itself.
  includes: Included = [],
}
