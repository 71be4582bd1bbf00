// A bundle, from its first draft to its launch. Who may take each step is left to access.stet.
import error
import server/store
import ./catalog { Title }
import ./consent { Amount, Condition }
import ./money { Currency, Share }
import ./terms { Deal, Shares, Terms }

pub type AnswerKind = accept | minimum | proposal

// A developer's latest answer, and the revision that they gave it to.
pub data Answer {
  kind: AnswerKind,
  revision: Int,
  conditions: List<Condition>,
  proposed_shares: Shares? = none,
}

pub type Bundle {
  pub readonly organizer: Text,
  pub readonly title: Title,
  pub readonly revision: Int,  // counted from 1
  pub readonly terms: Terms,
  pub readonly answers: Map<Text, Answer> = Map(),  // by developer
}

pub Bundle is store.Row

pub fn Bundle.new(organizer: Str, title: Title, take terms: Terms) -> Bundle {
  Bundle { organizer, title, revision: 1, terms }
}

// Whether the developer has answered, and all of their conditions hold for the present terms.
pub fn Bundle.has_consent_of(self, developer: Str) -> Bool {
  claim result
    == (@answers.get(developer) is some(answer)
      and @terms.deal_for(developer) is some(deal)
      and every condition in answer.conditions { condition.holds(deal) })

  answer = @answers.get(developer) else return false
  consent.all_hold(answer.conditions, @terms.deal_for(developer) else return false)
}

// Refuses a step that was decided on other terms than the present ones.
pub fn Bundle.check_current(self, revision: Int) {
  if revision != @revision {
    fail error.conflict("the bundle is now at revision {@revision}", code: "stale_revision")
  }
}

fn deal_of(developer: Str, terms: Terms) -> Deal {
  terms.deal_for(developer) else panic("only a bundle's developers answer it")
}

pub fn Bundle.accept(edit self, developer: Str, revision: Int) {
  @check_current(revision)
  conditions = consent.accepting(deal_of(developer, @terms))
  @answers[developer] = Answer { kind: :accept, revision, conditions }
}

pub fn Bundle.set_minimums(
  edit self,
  developer: Str,
  revision: Int,
  minimums: Map<Currency, Amount>,
  share: Share?,
) {
  @check_current(revision)
  conditions = consent.with_minimums(deal_of(developer, @terms), minimums, share)
    else fail error.new(
      422,
      "give a minimum for each of the bundle's currencies",
      code: "wrong_currencies",
    )

  @answers[developer] = Answer { kind: :minimum, revision, conditions }
}

// A proposal accepts the terms as they'd be with its shares. The developer may not have seen those
// payouts yet, so the minimums that they've set still stand.
pub fn Bundle.propose(edit self, developer: Str, revision: Int, proposed: Terms) {
  @check_current(revision)
  var conditions = consent.accepting(deal_of(developer, proposed))
  if @answers.get(developer) is some(earlier) {
    conditions += earlier.conditions.filter(condition => condition is :minimum(_))
  }

  @answers[developer] = Answer {
    kind: :proposal,
    revision,
    conditions,
    proposed_shares: proposed.plan.shares,
  }
}

pub fn Bundle.withdraw(edit self, developer: Str) { _ = @answers.swap_remove(developer) }

// Answers stand, and are judged afresh by the new terms. That of a developer who is dropped goes
// with them, so they're asked again if they're put back.
pub fn Bundle.revise(edit self, revision: Int, terms: Terms) {
  claim if succeeds { identical(@terms, terms) and @revision == old @revision + 1 }

  // A developer consents afterward just if all the conditions that they had stated still hold.
  claim if succeeds {
    every developer: Text {
      @has_consent_of(developer)
        == ((old @answers).get(developer) is some(answer)
          and terms.deal_for(developer) is some(deal)
          and every condition in answer.conditions { condition.holds(deal) })
    }
  }

  @check_current(revision)
  @answers.retain((developer, _) => terms.developers.has(developer))
  @terms = terms
  @revision += 1
}
