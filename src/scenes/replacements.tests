// Replacing a launched bundle, and the changeover from the one to the other.
import tasks
import server/scenarios { Reply, start, wait }
import ./catalogs { set_up_trio }
import ./people { at_revision, changed_to, raw, reshared, restart, with_server }
import ./replies { answered, consents, earnings_of, linked, path_of, refusal, status_and_price }

with scenarios

// The statuses of the caller's bundles at one moment, newest first.
fn statuses_in(listed: Reply) -> Text {
  List.filled_by(listed.int_at("bundles.size"), i => listed.text_at("bundles.{i}.status")).join(" ")
}

test "a replacement reprices a launched bundle, which stays on sale until the new one launches" {
  with_server(() => {
    trio = set_up_trio()
    (ann, bo, boss, path) = (trio.ann, trio.bo, trio.boss, trio.launched_with_minimum())
    bo.set_prices(trio.kite, `{"USD":499}`)
    drafted = ann.replace(path, at_revision(1))
    next = path_of(drafted)
    expect drafted.status() == 201 and status_and_price(drafted) == "gathering 1998"
    expect drafted.int_at("revision") == 1 and linked(drafted, "replaces") == path
    expect (drafted.text_at("title"), drafted.text_at("organizer")) == ("Moss and Kite", ann.id)
    expect [0, 1].map(d => earnings_of(drafted, d)) == [(700, 700, "[]"), (699, 280, "[]")]
    expect consents(drafted) == "true false"
    for d in 0..2 { expect drafted.int_at("developers.{d}.answer.revision") == 0 }
    expect boss.quoted(path) == "launched 2798"
    expect refusal(boss.launch(next, 1)) == "409 no_consent"

    expect bo.accept(next, 1).int_at("developers.1.answer.revision") == 1
    wait(1m)
    expect boss.launch(next, 1).status() == 200
    restart()
    (ended, launched) = (bo.client.get(path), bo.client.get(next))
    expect ended.text_at("status") == "ended" and ended.text_at("ending.by") == boss.id
    expect ended.json_at("ending") == launched.json_at("approval")
    expect linked(ended, "replacement") == next and linked(launched, "replaces") == path
    expect boss.quoted(next) == "launched 1998"
  })
}

test "a bundle has one replacement at a time, which can be replaced in turn" {
  with_server(() => {
    trio = set_up_trio()
    (ann, path) = (trio.ann, trio.launched_with_minimum())
    first = ann.replace(path, at_revision(1).put("discount", 1000))
    expect status_and_price(first) == "ready 3148"
    expect [0, 1].map(d => earnings_of(first, d)) == [(1102, 1102, "[]"), (1102, 945, "[]")]
    expect refusal(ann.replace(path, at_revision(1))) == "409 has_replacement"

    expect linked(ann.cancel(path_of(first)), "replaces") == path
    shown = ann.client.get(path)
    expect shown.text_at("status") == "launched" and linked(shown, "replacement") is none
    second = ann.replace(path, at_revision(1).put("discount", 1000))
    expect second.status() == 201
    expect trio.boss.launch(path_of(second), 1).status() == 200
    expect ann.replace(path_of(second), at_revision(1)).status() == 201
    expect refusal(ann.replace(path, at_revision(1))) == "409 not_launched"
  })
}

test "a replacement's refusals come in order, and change nothing" {
  with_server(() => {
    trio = set_up_trio()
    (ann, boss, path, open) =
      (trio.ann, trio.boss, trio.launched_with_minimum(), trio.ready_with_minimum())
    in_euros = at_revision(1).put("currencies", raw(`["EUR"]`))
    expect trio.cy.replace(path, at_revision(1).put("discount", -1)).status() == 400
    for person in [trio.cy, boss] { expect person.replace(path, at_revision(1)).status() == 404 }
    _ = boss.take_back(trio.bo.id)
    expect refusal(trio.bo.replace(path, at_revision(1))) == "403 not_organizer"
    for revision in [1, 2] {
      expect refusal(ann.replace(open, at_revision(revision))) == "409 not_launched"
    }

    expect refusal(ann.replace(path, at_revision(2))) == "409 stale_revision"
    expect refusal(ann.replace(path, in_euros)) == "422 missing_price"
    only_bo = reshared(1, [(trio.bo, 10_000)]).put("games", [trio.kite])
    expect refusal(ann.replace(path, only_bo)) == "422 no_own_game"
    expect ann.client.get("/bundles").int_at("bundles.size") == 2

    expect ann.replace(path, at_revision(1)).status() == 201
    expect refusal(ann.replace(path, at_revision(2))) == "409 stale_revision"
    expect refusal(ann.replace(path, in_euros)) == "409 has_replacement"
    _ = boss.take_back(ann.id)
    for it in [path, open] {
      expect refusal(ann.replace(it, at_revision(1))) == "403 not_admitted"
    }

    expect ann.end(path).status() == 200
  })
}

test "whoever is added to a replacement, or put back in it, has to answer" {
  with_server(() => {
    trio = set_up_trio()
    (ann, path) = (trio.ann, trio.launched_with_minimum())
    drafted = ann.replace(path, changed_to(trio.moss_and_reed()))
    expect consents(drafted) == "true false" and answered(drafted) == "true false"
    back = ann.revise(path_of(drafted), changed_to(trio.moss_and_kite()))
    expect back.text_at("developers.1.name") == "bo" and answered(back) == "true false"
  })
}

test "a replacement takes the store's present fee, which may cost it an acceptance" {
  with_server(() => {
    trio = set_up_trio()
    path = trio.launched_with_minimum()
    start(["STORE_FEE=3100"])
    drafted = trio.ann.replace(path, at_revision(1))
    expect drafted.int_at("fee") == 3100 and consents(drafted) == "true false"
  })
}

test "a member of staff who launches a replacement of their own bundle keeps their answer" {
  with_server(() => {
    trio = set_up_trio()
    (bo, path) = (trio.bo, trio.launched_with_minimum())
    _ = trio.boss.appoint(bo.id)
    expect consents(bo.launch(path_of(trio.ann.replace(path, at_revision(1))), 1)) == "true true"
    expect bo.client.get(path).text_at("ending.by") == bo.id
  })
}

test "whatever fails, just one of a bundle and its replacement is on sale" {
  with_server(() => {
    trio = set_up_trio()
    next = path_of(trio.ann.replace(trio.launched_with_minimum(), at_revision(1)))
    replies = simulate(() => tasks.map_index(2, i => if i == 0 {
      trio.boss.launch(next, 1)
    } else {
      trio.bo.client.get("/bundles")
    }))

    if replies[1].end is :status(200) {
      expect statuses_in(replies[1]) is "ready launched" | "launched ended"
    }

    after = statuses_in(trio.bo.client.get("/bundles"))
    expect after == "launched ended"
      or (after == "ready launched" and replies[0].end is not :status(200))
  })
}

test "of two replacements that are sent at once, one is refused" {
  with_server(() => {
    trio = set_up_trio()
    path = trio.launched_with_minimum()
    replies =
      simulate(only: [], () => tasks.map_index(2, _ => trio.ann.replace(path, at_revision(1))))
    sorted = replies.sorted_by(reply => reply.status())
    expect refusal(sorted[1]) == "409 has_replacement"
    expect linked(trio.ann.client.get(path), "replacement") == path_of(sorted[0])
  })
}

test "of a developer's ending and a replacement's launch at once, one is refused" {
  with_server(() => {
    trio = set_up_trio()
    path = trio.launched_with_minimum()
    next = path_of(trio.ann.replace(path, at_revision(1)))
    replies = simulate(only: [], () => tasks.map_index(2, i => {
      if i == 0 { trio.boss.launch(next, 1) } else { trio.bo.end(path) }
    }))

    after = statuses_in(trio.bo.client.get("/bundles"))
    if replies[0].status() == 200 {
      expect refusal(replies[1]) == "409 not_launched" and after == "launched ended"
    } else {
      expect refusal(replies[0]) == "409 no_consent" and after == "gathering ended"
    }
  })
}

test "a replacement that is sent again under its key gets the first response" {
  with_server(() => {
    trio = set_up_trio()
    path = trio.launched_with_minimum()
    retrying = trio.ann.retrying()
    first = retrying.replace(path, at_revision(1))
    expect first.status() == 201 and retrying.replace(path, at_revision(1)).body == first.body
  })
}
