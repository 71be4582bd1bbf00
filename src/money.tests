expect Currency.of("JPY") is not none
expect Currency.of("usd") is none
expect Currency.of("EURO") is none

expect split(100, [1, 1, 1]) == [34, 33, 33]
expect split(10, [1, 0, 2]) == [3, 0, 7]
expect split(0, [5, 5]) == [0, 0]

test "huge weights split an amount as small ones in the same proportion do" (
  amount: u32,
  first: u8,
  rest: List<u8>,
) {
  weights = [Int(first) + 1] + rest.map(it => Int(it))
  expect split_big(amount, weights.map(it => Integer.from_int(it).shl(300)))
    == split(amount, weights)
}
