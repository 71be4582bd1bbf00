// The route by which an organizer drafts a new bundle to take the place of a launched one.
import error
import settings
import server/http { Request, Response, SignedIn }
import server/verbs { Verbs }
import ./access
import ./bundle { Answer, Bundle }
import ./bundles { Changes }
import ./consent { all_hold }
import ./drafting { StoreFee }
import ./state { database, State }
import ./terms { Deal, Terms }
import ./views

pub fn add_routes(edit router: http.Router<Text>) {
  router.with(drafting.slow, group => group.write("POST /bundles/:id/replacement", create))
}

fn create(caller: SignedIn<Text>, request: Request, id: Str, changes: Changes) -> Response {
  fee = settings.Given<StoreFee>.get()
  prepared = drafting.prepare(request, state => {
    replaced = bundle_to_replace(state, caller.id, id, changes.revision)
    drafting.draft(state, changes.applied_to(replaced.terms.plan), fee)
  })

  database.write(request, caller, (state, tx) => {
    replaced = bundle_to_replace(state, tx.user_id, id, changes.revision)
    bundle = replacement_for(state, id, replaced, prepared.value().terms)
    new_id = tx.new_id()
    state.bundles.insert(new_id, bundle)
    views.reply(201, state, tx, new_id, bundle)
  })
}

// The API fixes the order of these refusals.
fn bundle_to_replace(state: State, organizer: Str, id: Str, revision: Int) -> Bundle {
  bundle = access.bundle_of_organizer(state, organizer, id)
  access.check_admitted(state, organizer)
  bundle.check_replaceable(revision)
  if state.replacement_of(id) is not none {
    fail error.conflict("the bundle already has an open replacement", code: "has_replacement")
  }

  bundle
}

// The replacement on these terms, with the answers of the developers who stay.
fn replacement_for(state: State, id: Str, replaced: Bundle, terms: Terms) -> Bundle {
  claim succeeds == terms.developers.has(replaced.organizer)
  claim if succeeds {
    identical(result.terms, terms) and result.replaces == id and result.stage is :open
  }

  claim if succeeds {
    every developer in terms.developers + result.answers.keys() {
      result.answers.get(developer) == state.carried_answer(id, developer)
    }
  }

  claim if succeeds {
    every developer: Text {
      result.has_consent_of(developer)
        == (terms.deal_for(developer) is some(deal) and has_agreed_to(deal, state, id, developer))
    }
  }

  replaced.replacement(id, terms, carried_answers(state, id, terms.developers))
}

// Whether the deal meets the developer's answer to the old bundle, and any that they last gave to
// an earlier replacement, and they didn't last withdraw.
spec fn has_agreed_to(deal: Deal, state: State, id: Text, developer: Text) -> Bool {
  state.bundles.row(id) is some(saved)
    and is_met(saved.answers.get(developer), deal)
    and match state.last_statements.row((id, developer)) {
      none => true
      some(:answered(later)) => all_hold(later.conditions, deal)
      some(:withdrawn) => false
    }
}

spec fn is_met(answer: Answer?, deal: Deal) -> Bool {
  answer is some(it) and all_hold(it.conditions, deal)
}

fn carried_answers(state: State, id: Str, developers: [Text]) -> Map<Text, Answer> {
  claim every developer: Text {
    identical(
      result.get(developer),
      if developers.has(developer) { state.carried_answer(id, developer) } else { none },
    )
  }

  claim every developer in developers {
    every deal: Deal {
      is_met(result.get(developer), deal) == has_agreed_to(deal, state, id, developer)
    }
  }

  var answers = Map<Text, Answer>()
  for at, developer in developers {
    invariant every other: Text {
      identical(
        answers.get(other),
        if developers[..at].has(other) { state.carried_answer(id, other) } else { none },
      )
    }

    invariant every other in developers[..at] {
      every deal: Deal {
        is_met(answers.get(other), deal) == has_agreed_to(deal, state, id, other)
      }
    }

    if state.carried_answer(id, developer) is some(answer) { answers[developer] = answer }
  }

  answers
}

// However often its organizer revises, cancels and replaces again, a replacement has a developer's
// consent only if what they last said to any replacement of that bundle holds for it.
pub proof fn consent_follows_the_last_statement(state: State, id: Text, developer: Text) {
  require state.is_valid()
  claim if state.bundles.row(id) is some(bundle)
      and bundle.replaces is some(old_id)
      and bundle.stage is not :canceled
      and bundle.has_consent_of(developer)
      and state.last_statements.row((old_id, developer)) is some(statement) {
    statement is :answered(last)
      and bundle.terms.deal_for(developer) is some(deal)
      and all_hold(last.conditions, deal)
  }
}
