// Quotes with a coupon.
import server/scenarios { Reply }
import ./catalogs { Trio, set_up_trio }
import ./people { BundleBody, agree, with_server }
import ./replies { earnings_of, refusal }

with scenarios

// A quote's `subtotal`, `coupon_used`, `price` and `fee`, and then Ann's and Bo's payouts.
fn Trio.amounts(self, quote: Reply) -> List<Int> {
  expect quote.status() == 200
  ["subtotal", "coupon_used", "price", "fee", "payouts.{@ann.id}", "payouts.{@bo.id}"].map(
    field => quote.int_at(field)
  )
}

test "leaving a coupon out is the same as one of 0" {
  with_server(() => {
    trio = set_up_trio()
    path = trio.launched_in_two_currencies()
    plain = trio.boss.quote(path, "USD", [])
    expect trio.amounts(plain) == [3498, 0, 2798, 839, 980, 979]
    expect trio.boss.redeem(path, "0").body == plain.body
  })
}

test "the store's fee pays for a coupon, which isn't remembered" {
  with_server(() => {
    trio = set_up_trio()
    path = trio.launched_in_two_currencies()
    page = trio.boss.client.get(path).body
    for person in [trio.boss, trio.boss, trio.bo] {
      expect trio.amounts(person.redeem(path, "500")) == [3498, 500, 2298, 339, 980, 979]
    }

    expect trio.boss.client.get(path).body == page
  })
}

test "a coupon is in the quote's currency" {
  with_server(() => {
    trio = set_up_trio()
    path = trio.launched_in_two_currencies()
    expect trio.amounts(trio.boss.redeem(path, "300", "JPY")) == [3900, 300, 2820, 636, 1092, 1092]
  })
}

test "a coupon comes off the price of what the buyer lacks, even if that's nothing" {
  with_server(() => {
    trio = set_up_trio()
    path = trio.launched_in_two_currencies()
    upgrade = trio.boss.redeem(path, "200", owns: [trio.moss])
    expect trio.amounts(upgrade) == [1499, 200, 999, 159, 0, 840]
    nothing = trio.boss.redeem(path, "500", owns: [trio.moss, trio.kite])
    expect trio.amounts(nothing) == [0, 0, 0, 0, 0, 0]
  })
}

test "a coupon stops at the store's fee, and the checkout keeps the rest" {
  with_server(() => {
    trio = set_up_trio()
    path = trio.launched_in_two_currencies()
    (boss, page) = (trio.boss, trio.boss.client.get(path))
    expect [0, 1].map(d => earnings_of(page, d)) == [(980, 980, "[]"), (979, 840, "[]")]
    for coupon in ["839", "840", "900", "978", "979", "2798", "5000", "1000000000"] {
      expect trio.amounts(boss.redeem(path, coupon)) == [3498, 839, 1959, 0, 980, 979]
    }

    expect trio.amounts(boss.redeem(path, "500", owns: [trio.moss])) == [1499, 359, 840, 0, 0, 840]
  })
}

test "a coupon takes nothing from a developer whose lowest payout is for a cheap upgrade" {
  with_server(() => {
    trio = set_up_trio()
    (ann, boss) = (trio.ann, trio.boss)
    deluxe = ann.add_game("Moss Deluxe", `{"USD":2099}`, [trio.moss])
    path = agree([ann, trio.bo], BundleBody { ..trio.moss_and_kite(), games: [deluxe, trio.kite] })
    expect earnings_of(boss.launch(path, 1), 0) == (1008, 41, "[]")
    expect trio.amounts(boss.redeem(path, "2000")) == [3598, 863, 2015, 0, 1008, 1007]
    expect trio.amounts(boss.redeem(path, "500")) == [3598, 500, 2378, 363, 1008, 1007]
  })
}

test "a coupon is a whole number up to the largest price, and lifts no refusal" {
  with_server(() => {
    trio = set_up_trio()
    path = trio.launched_in_two_currencies()
    for coupon in ["-1", "2.5", `"500"`, "1000000001", "null", "true"] {
      expect (coupon, trio.boss.redeem(path, coupon).status()) == (coupon, 400)
    }

    expect trio.boss.redeem(path, "1000000000").status() == 200
    expect trio.cy.redeem(path, "500").status() == 404
    expect refusal(trio.boss.redeem(path, "500", "EUR")) == "422 not_sold"
    expect refusal(trio.boss.redeem(path, "500", owns: ["misspelled"])) == "422 unknown_game"
  })
}

test "a coupon works before the launch, and after the end" {
  with_server(() => {
    trio = set_up_trio()
    path = trio.ready_in_two_currencies()
    before = trio.boss.redeem(path, "500")
    expect trio.boss.launch(path, 1).status() == 200
    expect trio.bo.end(path).status() == 200
    after = trio.boss.redeem(path, "500")
    expect (before.text_at("status"), after.text_at("status")) == ("ready", "ended")
    for quote in [before, after] {
      expect trio.amounts(quote) == [3498, 500, 2298, 339, 980, 979]
    }
  })
}
