// Reads the parts of a reply that the scenes compare.
import json
import server/scenarios { Reply }

// A refusal's status and code, as in "409 stale_revision".
pub fn refusal(reply: Reply) -> Text { "{reply.status()} {reply.text_at("error")}" }

pub fn path_of(shown: Reply) -> Text { "/bundles/{shown.text_at("id")}" }

// The path of the bundle that a page names as `replaces` or as `replacement`, if it names one.
pub fn linked(shown: Reply, field: Str) -> Text? {
  if shown.body.contains("\"{field}\":") { "/bundles/{shown.text_at(field)}" } else { none }
}

// A page's status, and its price in the first currency.
pub fn status_and_price(shown: Reply) -> Text {
  "{shown.text_at("status")} {shown.int_at("prices.0.price")}"
}

// Whether each developer consents, as in "true false".
pub fn consents(shown: Reply) -> Text {
  List
    .filled_by(shown.int_at("developers.size"), d => shown.json_at("developers.{d}.consents"))
    .join(" ")
}

// Whether each developer has an answer, as in "true false".
pub fn answered(shown: Reply) -> Text {
  developers = List.filled_by(shown.int_at("developers.size"), d => shown.json_at("developers.{d}"))
  developers.map(it => "{it.contains(`"answer":`)}").join(" ")
}

// A developer's `full`, `lowest` and `free` in the bundle's first currency.
pub fn earnings_of(shown: Reply, developer: Int) -> (Int, Int, Text) {
  earned = "developers.{developer}.earnings.0"
  (shown.int_at("{earned}.full"), shown.int_at("{earned}.lowest"), shown.json_at("{earned}.free"))
}

pub data ShownChange is json.Json { game: Text, currency: Text, saved: Int, now: Int? }

pub fn price_change(game: Str, currency: Str, saved: Int, now: Int?) -> ShownChange {
  ShownChange { game, currency, saved, now }
}

// A proposal's condition on another developer's share, as it's shown.
pub fn share_for(developer: Str, share: Int) -> Text {
  json.object().put("type", "share_for").put("developer", developer).put("share", share).finish()
}
