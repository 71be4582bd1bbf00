// Ending a bundle, and what that does to its replacement's answers.
import tasks
import server/scenarios { wait }
import ./catalogs { set_up_trio }
import ./people { at_revision, changed_to, restart, with_server }
import ./replies { answered, path_of, refusal }

with scenarios

test "a developer ends a launched bundle, which keeps its terms, answers and approval" {
  with_server(() => {
    trio = set_up_trio()
    (ann, bo, path) = (trio.ann, trio.bo, trio.launched_with_minimum())
    launched = ann.client.get(path)
    expect not launched.contains("ending")
    expect trio.cy.end(path).status() == 404
    wait(1m)
    expect bo.end(path).status() == 200
    expect refusal(ann.end(path)) == "409 not_launched"

    restart()
    ended = ann.client.get(path)
    expect ended.text_at("status") == "ended" and ended.text_at("ending.by") == bo.id
    expect ended.text_at("ending.at") > ended.text_at("approval.at")
    for field in ["revision", "approval", "contents", "prices", "developers"] {
      expect ended.json_at(field) == launched.json_at(field)
    }

    expect ann.quote(path, "USD", []).text_at("status") == "ended"
    for person in [ann, trio.boss] {
      expect person.client.get("/bundles?status=ended").text_at("bundles.0.status") == "ended"
      expect person.client.get("/bundles?status=launched").int_at("bundles.size") == 0
    }
  })
}

test "staff end a bundle too, and so does a developer who is no longer admitted" {
  with_server(() => {
    trio = set_up_trio()
    path = trio.launched_with_minimum()
    _ = trio.boss.take_back(trio.ann.id)
    person = each(trio.boss, trio.ann)
    expect person.end(path).text_at("ending.by") == person.id
  })
}

test "a bundle that never launched can't be ended" {
  with_server(() => {
    trio = set_up_trio()
    path = trio.ready_with_minimum()
    expect refusal(trio.ann.end(path)) == "409 not_launched"
    _ = trio.ann.cancel(path)
    expect refusal(trio.boss.end(path)) == "409 not_launched"
  })
}

test "a developer who ends a bundle withdraws from its replacement, even if they're staff" {
  with_server(() => {
    trio = set_up_trio()
    (ann, bo, path) = (trio.ann, trio.bo, trio.launched_with_minimum())
    if each(false, true) { _ = trio.boss.appoint(bo.id) }
    drafted = ann.replace(path, at_revision(1))
    next = path_of(drafted)
    expect drafted.text_at("status") == "ready"
    ended = bo.end(path)
    shown = ann.client.get(next)
    expect shown.text_at("status") == "gathering" and answered(shown) == "true false"

    _ = bo.accept(next, 1)
    expect trio.boss.launch(next, 1).status() == 200
    expect ended.text_at("ending.by") == bo.id and bo.client.get(path).body == ended.body
  })
}

test "staff with no game in a bundle change no answer by ending it" {
  with_server(() => {
    trio = set_up_trio()
    (ann, cy, path) = (trio.ann, trio.cy, trio.launched_with_minimum())
    _ = trio.boss.appoint(cy.id)
    is_in_replacement = each(false, true)
    changes = if is_in_replacement { changed_to(trio.moss_and_reed()) } else { at_revision(1) }
    next = path_of(ann.replace(path, changes))
    if is_in_replacement { _ = cy.accept(next, 1) }
    expect cy.end(path).status() == 200
    expect ann.client.get(next).text_at("status") == "ready"
  })
}

test "staff with a game only in the replacement have to withdraw from that themselves" {
  with_server(() => {
    trio = set_up_trio()
    (ann, cy, path) = (trio.ann, trio.cy, trio.launched_in_dollars())
    _ = trio.boss.appoint(cy.id)
    next = path_of(ann.replace(path, changed_to(trio.all_three())))
    for person in [ann, trio.bo, cy] { expect person.accept(next, 1).status() == 200 }
    expect cy.end(path).status() == 200
    expect ann.client.get(next).text_at("status") == "ready"
    expect cy.withdraw(next).status() == 200
    expect ann.client.get(next).text_at("status") == "gathering"
  })
}

test "a developer who ends a bundle second still withdraws from its open replacement" {
  with_server(() => {
    trio = set_up_trio()
    (ann, bo, boss, path) = (trio.ann, trio.bo, trio.boss, trio.launched_in_two_currencies())
    next = path_of(ann.replace(path, at_revision(1)))
    ended = ann.end(path)
    expect ann.accept(next, 1).text_at("status") == "ready"
    wait(1m)
    for _ in 0..2 {
      again = bo.end(path)
      expect again.status() == 200 and again.body == ended.body
    }

    restart()
    shown = ann.client.get(next)
    expect shown.text_at("status") == "gathering" and answered(shown) == "true false"
    expect refusal(boss.launch(next, 1)) == "409 no_consent"
    expect refusal(boss.end(path)) == "409 not_launched" and trio.cy.end(path).status() == 404

    _ = bo.accept(next, 1)
    expect boss.launch(next, 1).status() == 200
    expect refusal(bo.end(path)) == "409 not_launched"
    expect bo.client.get(next).text_at("status") == "launched"
  })
}

test "a second ending is refused unless its sender has a game in both bundles" {
  with_server(() => {
    trio = set_up_trio()
    (ann, cy, path) = (trio.ann, trio.cy, trio.launched_in_two_currencies())
    _ = trio.boss.appoint(cy.id)
    next = path_of(ann.replace(path, changed_to(trio.moss_and_reed()).put("currencies", ["USD"])))
    _ = trio.boss.end(path)
    accepted = cy.accept(next, 1)
    for person in [trio.bo, cy] { expect refusal(person.end(path)) == "409 not_launched" }
    expect cy.client.get(next).body == accepted.body

    expect ann.cancel(next).status() == 200
    expect refusal(ann.end(path)) == "409 not_launched"
  })
}

test "an ending that is sent again under its key doesn't withdraw an answer that came since" {
  with_server(() => {
    trio = set_up_trio()
    (ann, bo, path) = (trio.ann, trio.bo, trio.launched_in_dollars())
    next = path_of(ann.replace(path, at_revision(1)))
    first = bo.retrying().end(path)
    expect first.status() == 200 and bo.accept(next, 1).status() == 200

    restart()
    repeated = bo.retrying().end(path)
    expect (repeated.status(), repeated.body) == (200, first.body)
    expect ann.client.get(next).text_at("status") == "ready"
    expect bo.end(path).status() == 200
    expect ann.client.get(next).text_at("status") == "gathering"
  })
}

test "two developers who end a bundle at once both withdraw from its replacement" {
  with_server(() => {
    trio = set_up_trio()
    path = trio.launched_in_two_currencies()
    next = path_of(trio.ann.replace(path, at_revision(1)))
    people = [trio.ann, trio.bo]
    replies = simulate(only: [], () => tasks.map_index(2, i => people[i].end(path)))
    expect replies.all(it => it.status() == 200) and replies[0].body == replies[1].body
    expect answered(trio.ann.client.get(next)) == "false false"
  })
}

test "a replacement that races a developer's ending never has their consent" {
  with_server(() => {
    trio = set_up_trio()
    path = trio.launched_with_minimum()
    replies = simulate(only: [], () => tasks.map_index(2, i => {
      if i == 0 { trio.ann.replace(path, at_revision(1)) } else { trio.bo.end(path) }
    }))

    expect replies[1].status() == 200
    if replies[0].status() == 201 {
      expect answered(trio.ann.client.get(path_of(replies[0]))) == "true false"
    } else {
      expect refusal(replies[0]) == "409 not_launched"
    }
  })
}
