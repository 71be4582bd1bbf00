// A plain account of who consents to a bundle, from the words of README.md. It sends nothing, and
// calls none of the code that generated_steps.tests compares it with.
import ../catalog { Game }
import ../money
import ../plain_model { Model }
import ../terms { Plan }

// What a developer has said, with each amount by its currency.
pub data Stated {
  games: List<Text>,
  currencies: List<money.Currency>,
  share: Int,
  accepted: Map<Text, (Int, Int)> = Map(),
  minimums: Map<Text, Int> = Map(),
  raises: Map<Text, Int> = Map(),  // by developer
}

pub type Phase = open | launched | ended

// `games` are the bundle's contents, at the prices of its last revision. A carried answer has to
// meet what's in `also_stated` too, which was said to a canceled replacement.
pub data Account {
  plan: Plan,
  games: List<(Text, Game)>,
  revision: Int = 1,
  stated: Map<Text, Stated> = Map(),
  also_stated: Map<Text, List<Stated>> = Map(),
  phase: Phase = :open,
}

pub fn Account.model(self, currency: Str) -> Model { Model(@games, currency, @plan, 3000) }

fn Account.games_of(self, developer: Str) -> List<Text> {
  @games.filter(((_, game)) => game.developer == developer).map(((id, _)) => id)
}

pub fn Account.acceptance(self, developer: Str) -> Stated {
  Stated {
    games: @games_of(developer),
    currencies: @plan.currencies,
    share: @plan.shares[developer],
    accepted: Map.of(@plan.currencies, it => (Text(it), @model(it).payouts_of(developer))),
  }
}

pub fn Account.consents(self, developer: Str) -> Bool {
  @meets(developer, @stated.get(developer) else return false)
    and (@also_stated.get(developer) else []).all(it => @meets(developer, it))
}

fn Account.meets(self, developer: Str, stated: Stated) -> Bool {
  stated.games == @games_of(developer)
    and @plan.shares[developer] >= stated.share
    and stated.raises.all((other, share) => @plan.shares[other] >= share)
    and @plan.currencies.all(currency => {
      (full, lowest) = @model(currency).payouts_of(developer)
      (least_full, least_lowest) = stated.accepted.get(currency) else (0, 0)
      stated.currencies.has(currency)
        and full >= least_full
        and lowest >= max(least_lowest, stated.minimums.get(currency) else 0)
    })
}

pub fn Account.is_agreed(self) -> Bool { @plan.shares.keys().all(it => @consents(it)) }

pub fn Account.withdraw(edit self, developer: Str) {
  _ = @stated.swap_remove(developer)
  _ = @also_stated.swap_remove(developer)
}

// An answer takes the place of all that its developer said before.
fn Account.answer(edit self, developer: Str, stated: Stated) {
  @withdraw(developer)
  @stated[developer] = stated
}

pub fn Account.accept(edit self, developer: Str) { @answer(developer, @acceptance(developer)) }

pub fn Account.set_minimums(edit self, developer: Str, minimums: Map<Text, Int>, share: Int?) {
  stated = Stated { ..@acceptance(developer), share: share else 0, accepted: Map(), minimums }
  @answer(developer, stated)
}

pub fn Account.propose(edit self, developer: Str, shares: terms.Shares) {
  var minimums = @stated.get(developer)?.minimums else Map()
  for stated in (@also_stated.get(developer) else []) {
    for currency, amount in stated.minimums {
      minimums[currency] = max(amount, minimums.get(currency) else 0)
    }
  }

  var raises = Map<Text, Int>()
  for other, share in shares {
    if other != developer and share > @plan.shares[other] { raises[other] = share }
  }

  proposed = Account { ..self, plan: Plan { ..@plan, shares } }
  @answer(developer, Stated { ..proposed.acceptance(developer), minimums, raises })
}

pub fn Account.revise(edit self, plan: Plan, games: List<(Text, Game)>) {
  self = Account { ..self, plan, games, revision: @revision + 1 }
}

// `last_said` is what each developer last said to an earlier replacement of this bundle, which is
// none for a withdrawal.
pub fn Account.replacement(
  self,
  plan: Plan,
  games: List<(Text, Game)>,
  last_said: Map<Text, Stated?>,
) -> Account {
  var account = Account { ..self, plan, games, revision: 1, phase: :open }
  for developer, said in last_said {
    match said {
      some(stated) => account.also_stated.get_or_insert(developer, []).push(stated)
      none => account.withdraw(developer)
    }
  }

  account
}
