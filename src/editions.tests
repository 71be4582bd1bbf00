test "games that include nothing can be owned in any combination" {
  expect combinations([0, 0]) == [0b00, 0b01, 0b10, 0b11]
  expect combinations([0; 10]).size == 1024
}

test "nobody has an edition without what it includes" {
  expect combinations([0b000, 0b001, 0b011]) == [0b000, 0b001, 0b011, 0b111]
}

test "a game that includes nothing, and is in no cheaper collection, is worth its price" {
  expect content_values([0, 0], [999, 0]) == [999, 0]
}

test "an edition is worth what it adds" {
  expect content_values([0b000, 0b001, 0b011], [1000, 1500, 2200]) == [1000, 500, 700]
}

test "a game that two editions include is counted once" {
  expect content_values([0b000, 0b001, 0b001], [1000, 1500, 1800]) == [1000, 500, 800]
}

test "a collection that costs less than its parts is spread over them exactly" {
  expect content_values([0, 0, 0, 0b0111], [1500, 1500, 1500, 2999]) == [1000, 1000, 999, 0]
}

test "an edition of a cheap collection is worth what it adds to the collection" {
  expect content_values([0, 0, 0b0011, 0b0111], [1500, 1500, 2000, 2500]) == [1000, 1000, 0, 500]
}

test "what a collection takes off a game isn't added to another edition of it, in either order" {
  expect content_values([0b000, 0b001, 0b001], [1000, 400, 1500]) == [400, 0, 500]
  expect content_values([0b000, 0b001, 0b001], [1000, 1500, 400]) == [400, 500, 0]
}

test "of two collections of the same games, the cheaper one sets their price" {
  prices: List<Price> = each([1000, 1000, 1000, 1500], [1000, 1000, 1500, 1000])
  expect content_values([0, 0, 0b0011, 0b0011], prices) == [500, 500, 0, 0]
}
