expect Currency.of("JPY") is not none
expect Currency.of("usd") is none
expect Currency.of("EURO") is none

expect split(100, [1, 1, 1]) == [34, 33, 33]
expect split(10, [1, 0, 2]) == [3, 0, 7]
expect split(0, [5, 5]) == [0, 0]

expect split_capped(40, [3, 1], [99, 99]) == [30, 10]
expect split_capped(40, [3, 1], [12, 99]) == [12, 28]
expect split_capped(90, [1, 1, 1], [10, 35, 99]) == [10, 35, 45]
expect split_capped(3, [1, 1, 1], [0, 9, 9]) == [0, 2, 1]
expect split_capped(0, [0, 0], [0, 0]) == [0, 0]
