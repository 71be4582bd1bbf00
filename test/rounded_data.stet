// Starts the built server on data that the build at commit 1f7c94b saved, when scaled shares were
// rounded, and a proposal asked nothing for other developers. rounded_data/make.sh says what's in
// it, and rounded_data/pages.jsonl has its two bundles as that build showed them.
import exec
import json { Json }
import settings
import ./built_server { Member, check, enter, first_revision, start }
import ./saved_data { Page, check_unchanged }

const old_store = embed "rounded_data/store/"
const old_pages: Str = embed "rounded_data/pages.jsonl"

data Buyer is Json { currency: Text = "IDR", owns: List<Text>, coupon: Int }
data Quote is Json { coupon_used: Int, payouts: Map<Text, Int> }

// `payouts` are Ann's and Bo's from an owner of both base games.
fn check_amounts(boss: Member, page: Page, anns_lowest: Int, payouts: List<Int>) {
  check("Ann's lowest payout", page.developers[0].earnings[0].lowest, anns_lowest)
  owns = page.contents.filter(game => game.title == "Base").map(game => game.id)
  for (coupon, used) in [(0, 0), (1_000_000_000, 45_000_000)] {
    buyer = json.encode(Buyer { owns: copy owns, coupon })
    quote = boss.api.post_json<Quote>("/bundles/{page.id}/quote", buyer)
    check("a quote", (quote.coupon_used, quote.payouts.values()), (used, payouts))
  }
}

// Ann accepted a lowest payout that's two units over the exact one.
fn check_replacement(boss: Member, ann: Member, page: Page) {
  next = ann.api.post_json<Page>("/bundles/{page.id}/replacement", first_revision)
  check_amounts(boss, next, 3_866_279, [5_250_000, 99_750_000])
  check("Ann's carried consent", next.developers[0].consents, false)
  accepted = ann.api.post_json<Page>("/bundles/{next.id}/accept", first_revision)
  check("the replacement", accepted.status[..], "ready")
}

fn main() {
  url = settings.url("URL") else panic("URL isn't set")
  saved_data.unpack(old_store)
  [large, proposed] = saved_data.pages_in(old_pages) else panic("there are two pages")

  var server = start()
  boss = enter(url, "/login", "boss")
  for page in [large, proposed] {
    check("a saved bundle", (page.status[..], page.says_overcharges()), ("ready", false))
    check_unchanged(boss, page)
  }

  _ = boss.api.post_json<Page>("/bundles/{large.id}/launch", first_revision)

  // This build has now saved it too.
  _ = exec.stop(server, :kill, 0s)
  server = start()
  check_unchanged(boss, Page { ..large, status: "launched" })
  check_amounts(boss, large, 3_866_281, [5_250_002, 99_749_998])
  check_replacement(boss, enter(url, "/login", "ann"), large)
  _ = exec.stop(server, :term, 10s)
}
