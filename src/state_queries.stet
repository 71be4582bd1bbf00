// What the routes and the rules look up in the stored data.
part of state

// Whether a member may add games and draft bundles. One whom staff haven't decided on can only have
// a game from before there were admissions, and is then admitted.
pub fn State.is_admitted(self, member: Str) -> Bool {
  claim result == @admits(member)

  match @admissions.get(member) {
    some(admission) => admission is :admitted
    none => @games.count_by(it => it.developer, member) > 0
  }
}

// The same in terms of rows, so that a claim can speak of every member.
pub spec fn State.admits(self, member: Str) -> Bool {
  match @admissions.row(member) {
    some(admission) => admission is :admitted
    none => any id: Text { @games.row(id) is some(game) and game.developer == member }
  }
}

// The ids that a request has in `field`, and those of all that their games include, each once and
// in order. Fails with 422 unless they're all in the catalog.
pub fn State.contents_of(self, field: Str, ids: [Text]) -> List<Text> {
  claim succeeds == every id in ids { @games.row(id) is not none }
  claim if succeeds {
    result.all_distinct(id => id) and every id: Text { result.has(id) == @brings(ids, id) }
  }

  claim if succeeds and @has_whole_editions() { @is_whole(result) }

  var contents = Set<Text>()
  for at, id in ids {
    invariant every listed in ids[..at] { @games.row(listed) is not none }
    invariant every other: Text { contents.has(other) == @brings(ids[..at], other) }

    includes = @games.read(id, game => game.includes) else fail error.with_field(
      error.new(422, "isn't a game", code: "unknown_game"),
      "{field}[{at}]",
    )

    contents.add(id)
    contents.extend(includes)
  }

  contents.keys().sorted()
}

// Whether whoever has these games has this one.
pub spec fn State.brings(self, ids: [Text], id: Text) -> Bool {
  any held in ids {
    held == id or (@games.row(held) is some(game) and game.includes.has(id))
  }
}

// The game with an id that's known to be in the catalog.
pub fn State.game(self, id: Str) -> Game { @games.get(id) else panic("no game is ever removed") }

// The bundle with an id that's known to be in use.
pub fn State.bundle(self, id: Str) -> Bundle {
  @bundles.get(id) else panic("no bundle is ever removed")
}

// The id of the bundle's replacement that isn't canceled.
pub fn State.replacement_of(self, id: Str) -> Text? {
  claim if result is none {
    every other: Text {
      not (@bundles.row(other) is some(it) and it.is_replacement_of(id))
    }
  }

  claim if result is some(found) { @bundles.row(found) is some(it) and it.is_replacement_of(id) }

  @bundles.all_with_key(it => it.replaces, id).keys().pop()
}

// The id of the bundle's replacement, if that's open and has a game of this developer's.
pub fn State.open_replacement_with(self, old_id: Str, developer: Str) -> Text? {
  id = try @replacement_of(old_id)
  is_in_it = @bundles.read(id, it => it.stage is :open and it.terms.developers.has(developer))
  if is_in_it == true { id } else { none }
}

// The answer that a developer who stays starts with in a replacement of this bundle.
pub fn State.carried_answer(self, id: Str, developer: Str) -> Answer? {
  later = @last_statements.get((id, developer))
  try @bundles.read(id, bundle => (try bundle.answers.get(developer)).carried(later))
}
