expect Currency.of("JPY") is not none
expect Currency.of("usd") is none
expect Currency.of("EURO") is none

expect split(100, [1, 1, 1]) == [34, 33, 33]
expect split(10, [1, 0, 2]) == [3, 0, 7]
expect split(0, [5, 5]) == [0, 0]
