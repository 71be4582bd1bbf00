// A slow, obvious version of "How a sale is worked out" in README.md. It goes by ids, and calls
// none of the code that it's compared with.
import big { Integer }
import ./catalog { Game }
import ./terms { Plan }

// A bundle in one currency. `values` has each game's own value, by its id.
pub data Model { games: List<(Text, Game)>, values: Map<Text, Int>, plan: Plan, fee: Int }

pub data ModelSale { subtotal: Int, price: Int, fee: Int, payouts: List<Int> }

pub fn Model.new(games: [(Text, Game)], currency: Str, plan: Plan, fee: Int) -> Model {
  Model { games: copy games, values: values_of(games, currency), plan, fee }
}

fn values_of(games: [(Text, Game)], currency: Str) -> Map<Text, Int> {
  var values = Map<Text, Int>()
  for (id, game) in games.sorted_by(((id, game)) => (game.includes.size, id[..])) {
    parts = values.keys().filter(part => game.includes.has(part))
    part_values = parts.map(part => values[part])
    parts_alone = values_of(games.filter(((part, _)) => game.includes.has(part)), currency)
    price = game.prices[currency]
    values[id] = max(price - max(part_values.sum(), parts_alone.values().sum()), 0)
    if price < part_values.sum() {
      for at, value in share_out(price, part_values.map(it => Integer.from_int(it))) {
        values[parts[at]] = value
      }
    }
  }

  values
}

// Rounds each part down, and then gives a unit at a time to whichever has lost most.
fn share_out(amount: Int, weights: [Integer]) -> List<Int> {
  var total = Integer.from_int(0)
  for weight in weights { total = total.add(weight) }
  exact = weights.map(weight => weight.mul_int(amount))
  var parts = exact.map(it => divide(it, total).to_int() else panic("it's at most the amount"))
  while parts.sum() < amount {
    losses = List.filled_by(parts.size, at => exact[at].sub(total.mul_int(parts[at])))
    most = losses.find_where(loss => losses.all(other => loss.compare(other) >= 0))
    parts[most else panic("there are parts")] += 1
  }

  parts
}

fn divide(number: Integer, divisor: Integer) -> Integer {
  (number.div_rem_floor(divisor) else panic("it isn't 0")).quotient
}

pub fn Model.developers(self) -> List<Text> { @plan.shares.keys().sorted() }

pub fn lacked_by(library: [(Text, Game)], games: [(Text, Game)]) -> List<(Text, Game)> {
  games.filter(((id, _)) => not library.any(((held, game)) => held == id or game.includes.has(id)))
}

// The value of the developer's games that the buyer lacks.
pub fn Model.charge(self, developer: Str, library: [(Text, Game)]) -> Int {
  lacked_by(library, @games)
    .sum(((id, it)) => if it.developer == developer { @values[id] } else { 0 })
}

// The developer's games that have no value of their own, in the order that they're valued in.
pub fn Model.free_games_of(self, developer: Str) -> List<Text> {
  theirs = @games.filter(((_, game)) => game.developer == developer).map(((id, _)) => id)
  @values.keys().filter(id => theirs.has(id) and @values[id] == 0)
}

pub fn Model.sale_to(self, library: [(Text, Game)]) -> ModelSale {
  subtotal = lacked_by(library, @games).sum(((id, _)) => @values[id])
  price = subtotal * (10_000 - @plan.discount) / 10_000
  fee = price * @fee / 10_000

  // Each scaled share is a whole number of these.
  var denominator = Integer.from_int(1)
  for developer in @developers() { denominator = denominator.mul_int(@charge(developer, [])) }
  weights = @developers().map(it => {
    numerator = denominator.mul_int(@plan.shares[it] * @charge(it, library))
    divide(numerator, Integer.from_int(@charge(it, [])))
  })

  payouts = if subtotal == 0 { weights.map(_ => 0) } else { share_out(price - fee, weights) }
  ModelSale { subtotal, price, fee, payouts }
}

// The same sale with a coupon.
pub fn ModelSale.less(self, coupon: Int) -> ModelSale {
  fee = max(@fee - coupon, 0)
  ModelSale { ..self, price: fee + @payouts.sum(), fee }
}

pub fn every_library(games: [(Text, Game)]) -> List<List<(Text, Game)>> {
  var libraries: List<List<(Text, Game)>> = [[]]
  for entry in games {
    libraries.append(libraries.map(library => library + [entry]))
  }

  libraries
}

// What the developer gets from the whole bundle, and at worst.
pub fn Model.payouts_of(self, developer: Str) -> (Int, Int) {
  d = @developers().find(developer) else panic("they're one of its developers")
  charged = every_library(@games).filter(library => @charge(developer, library) > 0)
  payouts = charged.map(library => @sale_to(library).payouts[d])
  (@sale_to([]).payouts[d], payouts.min() else panic("they have a game that isn't free"))
}
