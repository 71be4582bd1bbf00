// A bundle, from its first draft to its end. Who may take each step is left to the routes.
import error
import server/store
import ./catalog { Title }
import ./consent { Amount, Condition, all_hold, is_no_worse, keeps_minimums, meets_minimums }
import ./money { Currency, Share }
import ./terms { Deal, Shares, Terms }

pub type AnswerKind = accept | minimum | proposal

// A developer's latest answer, and the revision that they gave it to. That's 0 if it was carried
// over from the bundle that this one replaces.
pub data Answer {
  kind: AnswerKind,
  revision: Int,
  conditions: List<Condition>,
  proposed_shares: Shares? = none,
}

// What a developer has said to a bundle.
pub type Statement = answered(Answer) | withdrawn

// Whether the answer's conditions can only hold where the statement's do.
pub spec fn Answer.heeds(self, statement: Statement) -> Bool {
  statement is :answered(stated) and every deal: Deal {
    if all_hold(@conditions, deal) { all_hold(stated.conditions, deal) }
  }
}

// The answer as a replacement starts with it. `later` is what its developer last said to an earlier
// replacement, which its organizer mustn't be able to undo by canceling that.
pub fn Answer.carried(self, later: Statement?) -> Answer? {
  claim if result is some(answer) and later is some(statement) { answer.heeds(statement) }

  conditions = match later {
    none => @conditions
    some(:answered(answer)) => consent.combined(@conditions, answer.conditions)
    some(:withdrawn) => return none
  }

  Answer { ..self, revision: 0, conditions }
}

pub data Approval { by: Text, at: Moment }
pub data Ending { by: Text, at: Moment }

pub type Stage = open | launched(Approval) | canceled | ended(Approval, Ending)

// A stage as people see it. An open bundle is ready once every developer consents.
pub type Status = gathering | ready | launched | canceled | ended

pub type Bundle {
  pub readonly organizer: Text,
  pub readonly title: Title,
  pub readonly revision: Int,  // counted from 1
  pub readonly terms: Terms,
  pub readonly answers: Map<Text, Answer> = Map(),  // by developer
  pub readonly stage: Stage = :open,
  pub readonly replaces: Text? = none,  // the id of the bundle that its launch ends
}
  claim if @stage is :launched(_) | :ended(_, _) { all_consent(@answers, @terms) }
  claim every method {
    (old self).stage is :open or identical(self, old self) or @is_end_of(old self)
  }

pub Bundle is store.Row

pub fn Bundle.new(organizer: Str, title: Title, take terms: Terms) -> Bundle {
  check_has_game(organizer, terms)
  Bundle { organizer, title, revision: 1, terms }
}

fn check_has_game(organizer: Str, terms: Terms) {
  if not terms.developers.has(organizer) {
    fail error.new(422, "the organizer needs a game in the bundle", code: "no_own_game")
  }
}

// Whether the developer has answered, and all of their conditions hold for the present terms.
pub fn Bundle.has_consent_of(self, developer: Str) -> Bool {
  claim result
    == (@answers.get(developer) is some(answer)
      and @terms.deal_for(developer) is some(deal)
      and every condition in answer.conditions { condition.holds(deal) })

  consents(@answers, developer, @terms)
}

fn consents(answers: Map<Text, Answer>, developer: Str, terms: Terms) -> Bool {
  answer = answers.get(developer) else return false
  consent.all_hold(answer.conditions, terms.deal_for(developer) else return false)
}

fn all_consent(answers: Map<Text, Answer>, terms: Terms) -> Bool {
  terms.developers.all(developer => consents(answers, developer, terms))
}

pub fn Bundle.status(self) -> Status {
  claim (result is :launched) == (@stage is :launched(_))
  claim (result is :canceled) == (@stage is :canceled)
  claim (result is :ended) == (@stage is :ended(_, _))
  claim (result is :ready)
    == (@stage is :open and every developer in @terms.developers { @has_consent_of(developer) })

  match @stage {
    :open => if all_consent(@answers, @terms) { :ready } else { :gathering }
    :launched(_) => :launched
    :canceled => :canceled
    :ended(_, _) => :ended
  }
}

// Returns none unless the bundle has launched, whether or not it has ended since.
pub fn Bundle.approval(self) -> Approval? {
  match @stage {
    :launched(approval) | :ended(approval, _) => approval
    :open | :canceled => none
  }
}

fn Bundle.check_open(self) {
  if @stage is not :open {
    fail error.conflict("the bundle is {@status()}", code: "closed")
  }
}

// Refuses a step that was decided on other terms than the present ones.
pub fn Bundle.check_current(self, revision: Int) {
  @check_open()
  @check_revision(revision)
}

fn Bundle.check_revision(self, revision: Int) {
  if revision != @revision {
    fail error.conflict("the bundle is now at revision {@revision}", code: "stale_revision")
  }
}

fn deal_of(developer: Str, terms: Terms) -> Deal {
  terms.deal_for(developer) else panic("only a bundle's developers answer it")
}

pub spec fn Bundle.is_open_at(self, revision: Int) -> Bool {
  @stage is :open and @revision == revision
}

// Whether the two are the same, apart from this developer's answer.
pub spec fn Bundle.differs_only_in_answer(self, before: Bundle, developer: Str) -> Bool {
  identical(@organizer, before.organizer)
    and identical(@title, before.title)
    and @revision == before.revision
    and identical(@terms, before.terms)
    and @stage == before.stage
    and @replaces == before.replaces
    and every other: Text {
      other == developer or identical(@answers.get(other), before.answers.get(other))
    }
}

// The conditions that the developer has stated, which are none until they answer.
fn Bundle.conditions_of(self, developer: Str) -> List<Condition> {
  @answers.get(developer)?.conditions else []
}

pub fn Bundle.accept(edit self, developer: Str, revision: Int) {
  claim succeeds == (old self).is_open_at(revision)
  claim if fails { identical(self, old self) }
  claim @differs_only_in_answer(old self, developer)
  claim if succeeds {
    @answers.get(developer) is some(answer)
      and @terms.deal_for(developer) is some(deal)
      and every later: Deal {
        all_hold(answer.conditions, later) == is_no_worse(later, deal)
      }
  }

  claim if succeeds and @terms.is_sound() { @has_consent_of(developer) }

  @check_current(revision)
  deal = deal_of(developer, @terms)
  prove if @terms.is_sound() { is_no_worse(deal, deal) }
  conditions = consent.accepting(deal)
  @answers[developer] = Answer { kind: :accept, revision, conditions }
}

pub fn Bundle.set_minimums(
  edit self,
  developer: Str,
  revision: Int,
  minimums: Map<Currency, Amount>,
  share: Share?,
) {
  claim succeeds
    == ((old self).is_open_at(revision)
      and @terms.deal_for(developer) is some(deal)
      and consent.names_each_currency(minimums, deal))
  claim if fails { identical(self, old self) }
  claim @differs_only_in_answer(old self, developer)
  claim if succeeds {
    @answers.get(developer) is some(answer)
      and @terms.deal_for(developer) is some(deal)
      and every later: Deal {
        all_hold(answer.conditions, later) == meets_minimums(later, deal, minimums, share)
      }
  }

  @check_current(revision)
  conditions = consent.with_minimums(deal_of(developer, @terms), minimums, share)
    else fail error.new(
      422,
      "give a minimum for each of the bundle's currencies",
      code: "wrong_currencies",
    )

  @answers[developer] = Answer { kind: :minimum, revision, conditions }
}

// A proposal accepts the terms as they'd be with its shares, and keeps the developer's minimums.
// It also asks for each share of another's that it raises.
pub fn Bundle.propose(edit self, developer: Str, revision: Int, proposed: Terms) {
  claim succeeds == (old self).is_open_at(revision)
  claim if fails { identical(self, old self) }
  claim @differs_only_in_answer(old self, developer)
  claim if succeeds {
    @answers.get(developer) is some(answer)
      and answer.proposed_shares == proposed.plan.shares
      and proposed.deal_for(developer) is some(deal)
      and every later: Deal {
        all_hold(answer.conditions, later)
          == (is_no_worse(later, deal)
            and keeps_minimums(later, (old self).conditions_of(developer))
            and consent.has_raises(later, developer, proposed.plan.shares, @terms.plan.shares))
      }
  }

  // Asking for other shares is never consent to the present ones.
  claim if succeeds and proposed.plan.shares != @terms.plan.shares {
    not @has_consent_of(developer)
  }

  @check_current(revision)
  deal = deal_of(developer, proposed)
  conditions = consent.proposing(developer, deal, @terms.plan.shares, @conditions_of(developer))
  proof if proposed.plan.shares != @terms.plan.shares {
    terms.a_change_raises_a_share(@terms.plan.shares, proposed.plan.shares)
  }

  @answers[developer] = Answer {
    kind: :proposal,
    revision,
    conditions,
    proposed_shares: proposed.plan.shares,
  }
}

pub fn Bundle.withdraw(edit self, developer: Str) {
  claim succeeds == ((old @stage) is :open)
  claim if succeeds { not @answers.has(developer) } else { identical(self, old self) }
  claim @differs_only_in_answer(old self, developer)

  @check_open()
  _ = @answers.swap_remove(developer)
}

// Answers stand, and are judged afresh by the new terms. That of a developer who is dropped goes
// with them, so they're asked again if they're put back.
pub fn Bundle.revise(edit self, revision: Int, terms: Terms) {
  claim succeeds == ((old self).is_open_at(revision) and terms.developers.has(@organizer))
  claim if fails { identical(self, old self) }
  claim if succeeds {
    identical(self, Bundle { ..old self, terms, revision: @revision, answers: @answers })
      and @revision == old @revision + 1
  }

  claim if succeeds {
    every developer: Text {
      identical(
        @answers.get(developer),
        if terms.developers.has(developer) { (old @answers).get(developer) } else { none },
      )
    }
  }

  // A developer consents afterward just if all the conditions that they had stated still hold.
  claim if succeeds {
    every developer: Text {
      @has_consent_of(developer)
        == ((old @answers).get(developer) is some(answer)
          and terms.deal_for(developer) is some(deal)
          and every condition in answer.conditions { condition.holds(deal) })
    }
  }

  @check_current(revision)
  check_has_game(@organizer, terms)
  @answers.retain((developer, _) => terms.developers.has(developer))
  @terms = terms
  @revision += 1
}

// All that a launch needs, apart from the catalog's prices.
pub spec fn Bundle.can_launch(self, revision: Int) -> Bool {
  @is_open_at(revision)
    and not @terms.overcharges()
    and every developer in @terms.developers { @has_consent_of(developer) }
}

pub fn Bundle.launch(edit self, revision: Int, approval: Approval) {
  claim succeeds == (old self).can_launch(revision)
  claim if succeeds {
    identical(self, Bundle { ..old self, stage: :launched(approval) })
  }

  claim if succeeds { @terms.counts_content_once() }

  @check_current(revision)
  if not all_consent(@answers, @terms) {
    fail error.conflict("not every developer's conditions hold", code: "no_consent")
  }

  @terms.check_fit_to_sell()
  @stage = :launched(approval)
}

pub fn Bundle.cancel(edit self) {
  claim succeeds == ((old @stage) is :open)
  claim if succeeds { identical(self, Bundle { ..old self, stage: :canceled }) }

  @check_open()
  @stage = :canceled
}

fn Bundle.check_launched(self) {
  if @stage is not :launched(_) {
    fail error.conflict("the bundle is {@status()}", code: "not_launched")
  }
}

pub fn Bundle.end(edit self, ending: Ending) {
  claim succeeds == ((old @stage) is :launched(_))
  claim if succeeds {
    (old @stage) is :launched(approval)
      and identical(self, Bundle { ..old self, stage: :ended(approval, ending) })
  }

  @check_launched()
  @stage = :ended(@approval() else panic("it has launched"), ending)
}

// Whether `earlier` was on sale, and this differs from it only in having ended.
pub fn Bundle.is_end_of(self, earlier: Bundle) -> Bool {
  Bundle { organizer, title, revision, terms, answers, stage, replaces } = earlier
  @stage is :ended(approval, _)
    and stage == :launched(approval)
    and @organizer == organizer
    and @title == title
    and @revision == revision
    and @terms == terms
    and @answers == answers
    and @replaces == replaces
}

// One that was canceled doesn't count.
pub spec fn Bundle.is_replacement_of(self, id: Text) -> Bool {
  @replaces == id and @stage is not :canceled
}

pub fn Bundle.check_replaceable(self, revision: Int) {
  @check_launched()
  @check_revision(revision)
}

// A new bundle to take the place of this one, whose id is `id`.
pub fn Bundle.replacement(
  self,
  id: Str,
  take terms: Terms,
  take answers: Map<Text, Answer>,
) -> Bundle {
  check_has_game(@organizer, terms)
  Bundle { organizer: @organizer, title: @title, revision: 1, terms, answers, replaces: id }
}

pub fn Bundle.statement_of(self, developer: Str) -> Statement {
  :answered(@answers.get(developer) else return :withdrawn)
}
