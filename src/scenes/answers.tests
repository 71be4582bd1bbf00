// Accepting a bundle, setting a minimum and proposing other shares.
import server/scenarios { Reply }
import ./catalogs { Trio, set_up_pair, set_up_trio }
import ./people {
  BundleBody, agree, at_revision, changed_to, log_in, reshared, restart, shares_of, sign_up,
  with_server,
}
import ./replies { answered, consents, earnings_of, path_of, refusal, share_for }

with scenarios

// Ann and Cy accept a bundle of all three games, and Bo proposes more for Cy. Returns his reply.
fn Trio.propose_more_for_cy(self) -> Reply {
  path = agree([@ann, @cy], @all_three())
  @bo.propose(path, 1, shares_of([(@ann, 3000), (@bo, 4000), (@cy, 3000)]))
}

test "developers accept, set a minimum or withdraw, and are shown what isn't met" {
  with_server(() => {
    pair = set_up_pair()
    (ann, bo) = (pair.ann, pair.bo)
    path = ann.draft(pair.body())
    expect consents(ann.accept(path, 1)) == "true false"

    unmet = bo.set_minimum(path, 1, `{"USD":1344,"JPY":1580}`)
    expect consents(unmet) == "true false"
    expect unmet.json_at("developers.1.answer.unmet")
      == `[{"type":"minimum","currency":"JPY","amount":1580}]`
    expect consents(bo.set_minimum(path, 1, `{"USD":1344,"JPY":1579}`)) == "true true"
    expect consents(ann.withdraw(path)) == "false true"
  })
}

test "an answer has to come from a developer of the bundle, and fit its terms" {
  with_server(() => {
    pair = set_up_pair()
    path = pair.ann.draft(pair.body())
    expect sign_up("cy").accept(path, 1).status() == 404
    expect log_in("boss").accept(path, 1).status() == 404
    expect refusal(pair.bo.accept(path, 2)) == "409 stale_revision"
    expect refusal(pair.bo.set_minimum(path, 1, `{"USD":1}`)) == "422 wrong_currencies"
    expect pair.bo.set_minimum(path, 1, `{"USD":-1,"JPY":1}`).status() == 400
  })
}

test "a developer proposes shares, which anyone in the bundle can preview and the organizer adopts" {
  with_server(() => {
    pair = set_up_pair()
    (ann, bo) = (pair.ann, pair.bo)
    path = ann.draft(pair.body())
    _ = ann.set_minimum(path, 1, `{"USD":280,"JPY":280}`)
    shares = shares_of([(ann, 3800), (bo, 6200)])
    proposed = bo.propose(path, 1, shares)
    expect consents(proposed) == "true false"
    expect proposed.int_at("developers.1.share") == 6000
    expect proposed.int_at("developers.1.answer.proposed_shares.{bo.id}") == 6200

    adopted = at_revision(1).put("shares", shares)
    previewed = bo.preview(path, adopted)
    expect consents(previewed) == "true true"
    expect previewed.int_at("developers.1.earnings.0.full") == 1389
    expect ann.client.get(path).int_at("revision") == 1
    expect ann.revise(path, adopted).body == previewed.body
  })
}

test "a proposal has to name the bundle's developers, and its present revision" {
  with_server(() => {
    pair = set_up_pair()
    bo = pair.bo
    path = pair.ann.draft(pair.body())
    expect refusal(bo.propose(path, 1, shares_of([(bo, 10_000)]))) == "422 wrong_developers"
    expect refusal(bo.propose(path, 0, shares_of([(pair.ann, 1), (bo, 9999)])))
      == "409 stale_revision"
  })
}

test "a proposal of more for another developer isn't consent to the present shares" {
  with_server(() => {
    trio = set_up_trio()
    path = path_of(trio.propose_more_for_cy())
    restart()
    shown = trio.bo.client.get(path)
    expect shown.text_at("status") == "gathering"
    expect shown.json_at("developers.1.answer.unmet") == "[{share_for(trio.cy.id, 3000)}]"
    expect shown.json_at("developers.1.answer.conditions").contains(share_for(trio.cy.id, 3000))
    expect refusal(trio.boss.launch(path, 1)) == "409 no_consent"
    expect trio.bo.accept(path, 1).text_at("status") == "ready"
  })
}

test "a proposal of more for another developer is consent once they get at least that much" {
  with_server(() => {
    trio = set_up_trio()
    (ann, bo, cy) = (trio.ann, trio.bo, trio.cy)
    path = path_of(trio.propose_more_for_cy())
    short = ann.revise(path, reshared(1, [(ann, 3500), (bo, 4000), (cy, 2500)]))
    expect consents(short) == "false false true"
    adopted = ann.revise(path, reshared(2, [(ann, 3000), (bo, 4000), (cy, 3000)]))
    expect consents(adopted) == "false true true" and earnings_of(adopted, 1) == (1007, 799, "[]")
    more = ann.revise(path, reshared(3, [(ann, 2500), (bo, 4300), (cy, 3200)]))
    expect consents(more) == "false true true" and earnings_of(more, 1) == (1083, 802, "[]")

    without_cy = reshared(4, [(ann, 4000), (bo, 6000)]).put("games", [trio.moss, trio.kite])
    dropped = ann.revise(path, without_cy)
    expect dropped.json_at("developers.1.consents") == "false"
    expect dropped.json_at("developers.1.answer.unmet") == "[{share_for(cy.id, 3000)}]"
  })
}

test "a proposal of more for a developer is consent again once they're dropped and put back" {
  with_server(() => {
    trio = set_up_trio()
    (ann, bo, cy) = (trio.ann, trio.bo, trio.cy)
    path = ann.draft(trio.all_three())
    proposed = shares_of([(ann, 3000), (bo, 4000), (cy, 3000)])
    expect cy.accept(path, 1).status() == 200 and bo.propose(path, 1, proposed).status() == 200
    without_cy = reshared(1, [(ann, 4000), (bo, 6000)]).put("games", [trio.moss, trio.kite])
    expect ann.revise(path, without_cy).status() == 201

    back = ann.revise(path, changed_to(BundleBody { ..trio.all_three(), shares: proposed }, 2))
    expect consents(back) == "false true false" and answered(back) == "false true false"
    expect earnings_of(back, 1) == (1007, 799, "[]")
    expect back.int_at("developers.1.answer.revision") == 1
  })
}

test "a later proposal takes the place of what an earlier one asked for others" {
  with_server(() => {
    trio = set_up_trio()
    (ann, bo, cy) = (trio.ann, trio.bo, trio.cy)
    path = path_of(trio.propose_more_for_cy())
    later = bo.propose(path, 1, shares_of([(ann, 4500), (bo, 3000), (cy, 2500)]))
    expect later.json_at("developers.1.answer.unmet")
      == "[{share_for(ann.id, 4500)},{share_for(cy.id, 2500)}]"
    expect bo.propose(path, 1, trio.all_three().shares).text_at("status") == "ready"
  })
}
