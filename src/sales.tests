import ./plain_model { Model }
import ./samples

// Ann has games of 10.00 and 5.00 and a 60% share, and Bo has one of 20.00. It's 25% off, and the
// store takes 30%.
const example = Sheet {
  items: [
    Item { developer: 0, value: 1000 },
    Item { developer: 0, value: 500 },
    Item { developer: 1, value: 2000 },
  ],
  shares: [6000, 4000],
  discount: 2500,
  fee: 3000,
  scaling: :exact,
}

test "a buyer who owns nothing pays for everything, and it's split by the shares" {
  sale = example.sell(0b000)
  expect (sale.subtotal, sale.price, sale.fee) == (3500, 2625, 787)
  expect sale.payouts == [1103, 735]
}

test "a developer's share shrinks with the part of their content that the buyer owns" {
  // A third of Ann's content is left, so the split is 20 to 40.
  sale = example.sell(0b001)
  expect (sale.subtotal, sale.price, sale.fee) == (2500, 1875, 562)
  expect sale.payouts == [438, 875]
}

test "a developer gets nothing from a buyer who has all of their games" {
  expect example.sell(0b011).payouts == [0, 1050]
}

test "a buyer who owns everything pays nothing" {
  sale = example.sell(0b111)
  expect (sale.price, sale.fee) == (0, 0) and sale.payouts == [0, 0]
}

test "a coupon stops at the fee" {
  sale = example.sell(0b000)
  expect sale.with_coupon(786).fee == 1
  most = sale.with_coupon(each(787, 788, 887, 1287, 2625, 9999))
  expect (most.coupon_used, most.price, most.fee) == (787, 1838, 0) and most.payouts == [1103, 735]
}

test "the largest prices add up" {
  items = List.filled_by(max_contents, i => Item { developer: i % 2, value: money.max_price })
  sale = Sheet { items, shares: [9999, 1], discount: 0, fee: 0, scaling: :exact }.sell(0)
  expect sale.payouts == [19_998_000_000, 2_000_000]
  expect sale.with_coupon(money.max_price) == sale
}

test "a sheet that an earlier build saved still rounds the scaled shares" {
  items = List.filled_by(4, i => Item { developer: i / 2, value: [3500, 2500][i % 2] })
  saved = Sheet { items, shares: [5000, 5000], discount: 2500, fee: 3000 }
  expect saved.sell(0b0110).payouts == [1837, 1313]
  expect Sheet { ..saved, scaling: :exact }.sell(0b0110).payouts == [1838, 1312]
}

test "a till is sure of payouts that rounding can't reach, and of none above the real ones" {
  till = Till(example)
  expect till.sell(0b001).payouts == [438, 875] and till.surely_pays(0b001, [437, 875])
  expect not till.surely_pays(0b001, each([439, 0], [0, 876]))
  expect till.surely_pays(0b011, [9999, 1049])
}

type Tenth = Int where 1 <= it <= 1000

// Compares one sale with the plain model. Each of ten developers has two of the games.
fn compare_with_model(values: [Price], tenths: [Tenth], owned: GameSet, fee: Rate) {
  var shares = tenths.map(it => Share(it))
  shares[0] += whole - tenths.sum(it => Int(it))
  games = List.filled_by(max_contents, i => samples.game("game {i}", "{i % 10}", values[i]))
  plan = samples.plan_for(games, List.filled_by(10, d => ("{d}", shares[d])))
  library = List.filled_by(max_contents, i => i).filter(i => has_game(owned, i)).map(i => games[i])

  items = List.filled_by(max_contents, i => Item { developer: i % 10, value: values[i] })
  sale = Sheet { items, shares, discount: 0, fee, scaling: :exact }.sell(owned)
  expect sale.payouts == Model(games, "USD", plan, fee).sale_to(library).payouts
}

type Markdown = Int where 0 <= it < money.max_price

test "ten developers are paid as the plain model says, at any price" (
  markdowns: [Markdown; 20],
  tenths: [Tenth; 10],
  owned: GameSet,
  fee: Rate,
) {
  compare_with_model(markdowns.map(it => Price(money.max_price - it)), tenths, owned, fee)
}

type Notes = Int where 1 <= it <= 4

test "ten developers are paid as the plain model says, at round prices where ties are common" (
  notes: [Notes; 20],
  owned: GameSet,
) {
  compare_with_model(notes.map(it => Price(it * 500)), [1000; 10], owned, 3000)
}
