// The two catalogs that most scenes start from, and their usual bundles. Ann organizes each one.
import ./people { BundleBody, Person, agree, log_in, shares_of, sign_up }

// For editions and currencies. Ann has a game and an edition that includes it, and Bo has one game.
pub data Pair { ann: Person, bo: Person, base: Text, deluxe: Text, kite: Text }

pub fn set_up_pair() -> Pair {
  (ann, bo) = (sign_up("ann"), sign_up("bo"))
  base = ann.add_game("Moss", `{"USD":1000,"JPY":1200,"EUR":900}`)
  deluxe = ann.add_game("Moss Deluxe", `{"USD":1500,"JPY":1700,"EUR":1400}`, [base])
  kite = bo.add_game("Kite", `{"USD":2500,"JPY":3000,"EUR":2400}`)
  Pair { ann, bo, base, deluxe, kite }
}

// The bundle of Ann's edition and Bo's game, in dollars and yen.
pub fn Pair.body(self) -> BundleBody {
  BundleBody { games: [@deluxe, @kite], shares: shares_of([(@ann, 4000), (@bo, 6000)]) }
}

// For developers who come and go. Ann has Moss, Bo has Kite and Cy has Reed, all in dollars.
pub data Trio {
  ann: Person,
  bo: Person,
  cy: Person,
  boss: Person,
  moss: Text,
  kite: Text,
  reed: Text,
}

pub fn set_up_trio() -> Trio {
  (ann, bo, cy) = (sign_up("ann"), sign_up("bo"), sign_up("cy"))
  moss = ann.add_game("Moss", `{"USD":1999}`)
  kite = bo.add_game("Kite", `{"USD":1499}`)
  reed = cy.add_game("Reed", `{"USD":999}`)
  Trio { ann, bo, cy, boss: log_in("boss"), moss, kite, reed }
}

pub fn Trio.moss_and_kite(self) -> BundleBody {
  shares = shares_of([(@ann, 5000), (@bo, 5000)])
  BundleBody { games: [@moss, @kite], currencies: ["USD"], shares }
}

pub fn Trio.moss_and_reed(self) -> BundleBody {
  shares = shares_of([(@ann, 5000), (@cy, 5000)])
  BundleBody { games: [@moss, @reed], currencies: ["USD"], shares }
}

pub fn Trio.all_three(self) -> BundleBody {
  shares = shares_of([(@ann, 4000), (@bo, 4000), (@cy, 2000)])
  BundleBody { games: [@moss, @kite, @reed], currencies: ["USD"], shares }
}

// The rest take Moss and Kite part of the way, and return the bundle's path.

// Ann has set a minimum of 600, and Bo has accepted.
pub fn Trio.ready_with_minimum(self) -> Text {
  path = @ann.draft(@moss_and_kite())
  expect @ann.set_minimum(path, 1, `{"USD":600}`).status() == 200
  expect @bo.accept(path, 1).text_at("status") == "ready"
  path
}

pub fn Trio.launched_with_minimum(self) -> Text { @launched(@ready_with_minimum()) }

// Both have accepted, in dollars.
pub fn Trio.launched_in_dollars(self) -> Text { @launched(agree([@ann, @bo], @moss_and_kite())) }

// Both have accepted, in dollars and yen.
pub fn Trio.ready_in_two_currencies(self) -> Text {
  @ann.set_prices(@moss, `{"USD":1999,"JPY":2200}`)
  @bo.set_prices(@kite, `{"USD":1499,"JPY":1700}`)
  agree([@ann, @bo], BundleBody { ..@moss_and_kite(), currencies: ["USD", "JPY"] })
}

pub fn Trio.launched_in_two_currencies(self) -> Text { @launched(@ready_in_two_currencies()) }

fn Trio.launched(self, path: Text) -> Text {
  expect @boss.launch(path, 1).status() == 200
  path
}
