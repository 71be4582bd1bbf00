import ./editions
import ./sales { Item }
import ./money

// Two developers with one game each, sold at list price with no fee.
fn pair(first: money.Price, second: money.Price, shares: [money.Share]) -> Sheet {
  items = [Item { developer: 0, value: first }, Item { developer: 1, value: second }]
  Sheet { items, shares, discount: 0, fee: 0, scaling: :exact }
}

test "a generous share is at its worst when the buyer lacks only that developer's game" {
  found = work_out(pair(500, 1500, [5000, 5000]), editions.combinations([0, 0]))
  expect found[0] == Earnings { full: 1000, lowest: 500, lowest_when: 0b10 }
  expect found[1] == Earnings { full: 1000, lowest: 1000, lowest_when: 0b00 }
}

test "an upgrade to an edition can be the worst sale" {
  items = [
    Item { developer: 0, value: 1000 },
    Item { developer: 0, value: 200 },
    Item { developer: 1, value: 1200 },
  ]
  sheet = Sheet { items, shares: [6000, 4000], discount: 5000, fee: 3000, scaling: :exact }
  found = work_out(sheet, editions.combinations([0b000, 0b001, 0b000]))
  expect found[0] == Earnings { full: 504, lowest: 70, lowest_when: 0b101 }
}

test "a payout that rounds to nothing is shown" {
  found = work_out(pair(1, 99, [1, 9999]), editions.combinations([0, 0]))
  expect found[0].lowest == 0
}
