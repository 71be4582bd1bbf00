import ./samples

// Ann organizes it, with a quarter of the shares. Her game costs 10.00, and Bo's 30.00.
fn draft() -> Bundle { Bundle("ann", "Pair", samples.two_game_terms(2500)) }

fn dollars(cents: Amount) -> Map<Currency, Amount> { Map.of_pairs([("USD", cents)]) }

test "nobody consents until they answer, not even the organizer" {
  var bundle = draft()
  expect not bundle.has_consent_of("ann")
  bundle.accept("ann", 1)
  expect bundle.has_consent_of("ann") and not bundle.has_consent_of("bo")
  bundle.withdraw("ann")
  expect not bundle.has_consent_of("ann")
}

test "a minimum is consent only while it's met, and replaces the last answer" {
  var bundle = draft()
  bundle.accept("bo", 1)
  bundle.set_minimums("bo", 1, dollars(3001), none)
  expect not bundle.has_consent_of("bo")
  bundle.set_minimums("bo", 1, dollars(3000), none)
  expect bundle.has_consent_of("bo")
}

test "a revision keeps an acceptance only for those whom it leaves no worse off" {
  var bundle = draft()
  for developer in ["ann", "bo"] { bundle.accept(developer, 1) }
  bundle.revise(1, samples.two_game_terms(2500))
  expect bundle.has_consent_of("ann") and bundle.has_consent_of("bo")
  bundle.revise(2, samples.two_game_terms(2600))
  expect bundle.has_consent_of("ann") and not bundle.has_consent_of("bo")
  bundle.revise(3, samples.two_game_terms(2500, discount: 100))
  expect not bundle.has_consent_of("ann") and not bundle.has_consent_of("bo")
}

test "a minimum stands through revisions, and is consent whenever they meet it" {
  var bundle = draft()
  bundle.set_minimums("bo", 1, dollars(2400), none)
  bundle.revise(1, samples.two_game_terms(2500, discount: 2001))
  expect not bundle.has_consent_of("bo")
  bundle.revise(2, samples.two_game_terms(2500, discount: 2000))
  expect bundle.has_consent_of("bo")
}

test "a developer who is dropped and put back is asked again" {
  var bundle = draft()
  bundle.accept("bo", 1)
  alone = samples.two_games()[..1]
  bundle.revise(1, Terms(samples.plan_for(alone, [("ann", 10_000)]), 0, alone))
  bundle.revise(2, samples.two_game_terms(2500))
  expect not bundle.has_consent_of("bo")
}

test "a proposal is consent once the bundle is as good for its developer as they proposed" {
  var bundle = draft()
  bundle.propose("bo", 1, samples.two_game_terms(2000))
  expect not bundle.has_consent_of("bo")
  bundle.revise(1, samples.two_game_terms(2001))
  expect not bundle.has_consent_of("bo")
  bundle.revise(2, samples.two_game_terms(2000))
  expect bundle.has_consent_of("bo")
}

test "a proposal doesn't waive its developer's minimum, however often it's made" {
  var bundle = draft()
  bundle.set_minimums("bo", 1, dollars(3001), none)
  for _ in 0..2 { bundle.propose("bo", 1, samples.two_game_terms(2000)) }
  bundle.revise(1, samples.two_game_terms(2000))
  expect not bundle.has_consent_of("bo")
}

test "a proposal's own share takes the place of an earlier least share" {
  var bundle = draft()
  bundle.set_minimums("bo", 1, dollars(0), 9000)
  bundle.propose("bo", 1, samples.two_game_terms(2500))
  expect bundle.has_consent_of("bo")
}

type Third = Int where 1 <= it <= 3333

// Terms for three games, in which Cy has what's left of the shares.
fn three_game_terms(anns: Third, bos: Third) -> Terms {
  games = samples.two_games() + [samples.game("reed", "cy", 2000)]
  shares: List<(Text, Share)> = [("ann", anns), ("bo", bos), ("cy", 10_000 - anns - bos)]
  Terms(samples.plan_for(games, shares), 0, games)
}

test "a proposal of other shares isn't consent until they're adopted" (
  present: [Third; 2],
  proposed: [Third; 2],
) {
  var bundle = Bundle("ann", "Trio", three_game_terms(present[0], present[1]))
  (developer, terms) = (each("ann", "bo", "cy"), three_game_terms(proposed[0], proposed[1]))
  bundle.propose(developer, 1, terms)
  expect bundle.has_consent_of(developer) == (proposed == present)
  bundle.revise(1, terms)
  expect bundle.has_consent_of(developer)
}
