// What's said to a replacement that's canceled, before or after, and how that binds the next one.
import tasks
import server/scenarios
import ./catalogs { set_up_trio }
import ./people { at_revision, changed_to, restart, shares_of, with_server }
import ./replies { answered, consents, path_of, refusal, share_for }

with scenarios

test "canceling a replacement and drafting another doesn't undo a higher minimum" {
  with_server(() => {
    trio = set_up_trio()
    (ann, bo, path) = (trio.ann, trio.bo, trio.launched_with_minimum())
    first = path_of(ann.replace(path, at_revision(1)))
    expect consents(bo.set_minimum(first, 1, `{"USD":900}`)) == "true false"

    // Nor does dropping him first, or leaving him out of one in between.
    match each(0..3) {
      0 => {}
      1 => expect ann.revise(first, changed_to(trio.moss_and_reed())).status() == 201
      else => expect ann.replace_again(path, changed_to(trio.moss_and_reed())).status() == 201
    }

    restart()
    again = ann.replace_again(path, at_revision(1))
    expect consents(again) == "true false" and again.int_at("developers.1.answer.revision") == 0
    expect again.json_at("developers.1.answer.unmet")
      == `[{"type":"minimum","currency":"USD","amount":900}]`
    expect refusal(trio.boss.launch(path_of(again), 1)) == "409 no_consent"
    expect consents(ann.revise(path_of(again), at_revision(1).put("discount", 1000))) == "true true"
  })
}

test "canceling a replacement and drafting another doesn't undo a withdrawal" {
  with_server(() => {
    trio = set_up_trio()
    (bo, path) = (trio.bo, trio.launched_with_minimum())
    _ = bo.withdraw(path_of(trio.ann.replace(path, at_revision(1))))
    again = trio.ann.replace_again(path, at_revision(1))
    expect answered(again) == "true false"

    _ = bo.accept(path_of(again), 1)
    expect consents(trio.ann.replace_again(path, at_revision(1))) == "true true"
  })
}

test "canceling a replacement and drafting another doesn't undo a proposal for another" {
  with_server(() => {
    trio = set_up_trio()
    path = trio.launched_in_two_currencies()
    first = path_of(trio.ann.replace(path, at_revision(1)))
    _ = trio.bo.propose(first, 1, shares_of([(trio.ann, 6000), (trio.bo, 4000)]))
    again = trio.ann.replace_again(path, at_revision(1))
    expect again.json_at("developers.1.answer.unmet") == "[{share_for(trio.ann.id, 6000)}]"
  })
}

test "an answer that asked for less goes with the replacement that it was given to" {
  with_server(() => {
    trio = set_up_trio()
    (bo, path) = (trio.bo, trio.launched_with_minimum())
    bo.set_prices(trio.kite, `{"USD":499}`)
    first = trio.ann.replace(path, at_revision(1))
    expect consents(bo.accept(path_of(first), 1)) == "true true"
    again = trio.ann.replace_again(path, at_revision(1))
    expect again.json_at("developers") == first.json_at("developers")
  })
}

test "a withdrawal from a replacement that was just canceled binds the next one" {
  with_server(() => {
    trio = set_up_trio()
    (ann, bo, path) = (trio.ann, trio.bo, trio.launched_in_two_currencies())
    first = path_of(ann.replace(path, at_revision(1)))
    canceled = ann.cancel(first)
    withdrawn = bo.withdraw(first)
    expect withdrawn.status() == 200 and withdrawn.body == canceled.body
    expect bo.client.get(first).body == canceled.body and answered(canceled) == "true true"
    expect bo.client.get(path).text_at("status") == "launched"

    restart()
    next = ann.replace(path, at_revision(1))
    expect next.text_at("status") == "gathering" and answered(next) == "true false"
    expect bo.accept(path_of(next), 1).text_at("status") == "ready"
  })
}

test "withdrawing from a canceled replacement reaches the open one, even once the old bundle ends" {
  with_server(() => {
    trio = set_up_trio()
    (ann, bo, path) = (trio.ann, trio.bo, trio.launched_in_two_currencies())
    first = path_of(ann.replace(path, changed_to(trio.all_three()).put("currencies", ["USD"])))
    next = path_of(ann.replace_again(path, at_revision(1)))
    if each(false, true) { _ = trio.boss.end(path) }
    expect refusal(trio.cy.withdraw(first)) == "409 closed"
    expect ann.client.get(next).text_at("status") == "ready"

    expect bo.withdraw(first).status() == 200
    shown = ann.client.get(next)
    expect shown.text_at("status") == "gathering" and answered(shown) == "true false"
    _ = bo.accept(next, 1)
    expect trio.boss.launch(next, 1).status() == 200
    for closed in [first, next, path] { expect refusal(bo.withdraw(closed)) == "409 closed" }
  })
}

test "a developer whom the open replacement leaves out can withdraw until the old bundle ends" {
  with_server(() => {
    trio = set_up_trio()
    (ann, bo, path) = (trio.ann, trio.bo, trio.launched_in_two_currencies())
    first = path_of(ann.replace(path, at_revision(1)))
    without = ann.replace_again(path, changed_to(trio.moss_and_reed()).put("currencies", ["USD"]))
    expect bo.withdraw(first).status() == 200
    expect ann.client.get(path_of(without)).body == without.body
    if each(false, true) {
      expect answered(ann.replace_again(path, at_revision(1))) == "true false"
    } else {
      _ = trio.boss.end(path)
      expect refusal(bo.withdraw(first)) == "409 closed"
    }
  })
}

test "a developer who is dropped from a replacement can only withdraw from the next one" {
  with_server(() => {
    trio = set_up_trio()
    (ann, bo, path) = (trio.ann, trio.bo, trio.launched_in_dollars())
    first = path_of(ann.replace(path, at_revision(1)))
    expect ann.revise(first, changed_to(trio.moss_and_reed())).status() == 201
    expect bo.withdraw(first).status() == 404
    expect ann.cancel(first).status() == 200
    expect bo.withdraw(first).status() == 404

    next = ann.replace(path, at_revision(1))
    expect next.text_at("status") == "ready" and next.int_at("developers.1.answer.revision") == 0
    expect bo.withdraw(path_of(next)).text_at("status") == "gathering"
  })
}

test "a withdrawal that races a cancellation is never lost" {
  with_server(() => {
    trio = set_up_trio()
    path = trio.launched_in_two_currencies()
    first = path_of(trio.ann.replace(path, at_revision(1)))
    replies = simulate(only: [], () => tasks.map_index(2, i => {
      if i == 0 { trio.ann.cancel(first) } else { trio.bo.withdraw(first) }
    }))

    expect replies.map(it => it.status()) == [200, 200]
    expect answered(trio.ann.replace(path, at_revision(1))) == "true false"
  })
}
