// For the scripts that start the built server on a store that an earlier build saved.
import io
import json { Json }
import ./built_server { Member }

// A bundle's terms, answers and status. The oldest pages were saved without `overcharges`.
pub data Page is Json {
  id: Text,
  revision: Int,
  status: Text,
  overcharges: Bool?,
  games: List<Text>,
  contents: List<Content>,
  prices: List<FullPrice>,
  developers: List<Developer>,
}

pub data Content { id: Text, title: Text }
pub data FullPrice { price: Int, fee: Int }
pub data Developer { share: Int, earnings: List<Earned>, consents: Bool, answer: json.Tree }
pub data Earned { full: Int, lowest: Int, lowest_when_owning: List<Text> }

pub fn Page.says_overcharges(self) -> Bool { @overcharges else panic("the page doesn't say") }

// Puts a store's files where the server will look for them.
pub fn unpack(store: [(Str, [u8])]) {
  io.make_folders("data")
  for (name, bytes) in store { io.save("data/{name}", bytes) }
}

pub fn pages_in(json_lines: Str) -> List<Page> {
  json_lines.lines().map(line => json.decode<Page>(line))
}

// The same bundle, as the server shows it now.
pub fn reread(member: Member, page: Page) -> Page {
  member.api.get_json<Page>("/bundles/{page.id}")
}

pub fn check_unchanged(member: Member, page: Page) {
  if reread(member, page) != page { panic("a bundle has changed") }
}
