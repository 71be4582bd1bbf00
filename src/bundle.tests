import ./samples

// Ann organizes it, with a quarter of the shares. Her game costs 10.00, and Bo's 30.00.
fn draft() -> Bundle { Bundle("ann", "Pair", samples.two_game_terms(2500)) }

fn dollars(cents: Amount) -> Map<Currency, Amount> { Map.of_pairs([("USD", cents)]) }

test "nobody consents until they answer, not even the organizer" {
  var bundle = draft()
  expect not bundle.has_consent_of("ann")
  bundle.accept("ann", 1)
  expect bundle.has_consent_of("ann") and not bundle.has_consent_of("bo")
  bundle.withdraw("ann")
  expect not bundle.has_consent_of("ann")
}

test "a minimum is consent only while it's met, and replaces the last answer" {
  var bundle = draft()
  bundle.accept("bo", 1)
  bundle.set_minimums("bo", 1, dollars(3001), none)
  expect not bundle.has_consent_of("bo")
  bundle.set_minimums("bo", 1, dollars(3000), none)
  expect bundle.has_consent_of("bo")
}
