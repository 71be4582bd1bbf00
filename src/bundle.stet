// A bundle, from its first draft to its launch. Who may take each step is left to access.stet.
import server/store
import ./catalog { Title }
import ./terms { Terms }

pub type Bundle {
  pub readonly organizer: Text,
  pub readonly title: Title,
  pub readonly revision: Int,  // counted from 1
  pub readonly terms: Terms,
}

pub Bundle is store.Row

pub fn Bundle.new(organizer: Str, title: Title, take terms: Terms) -> Bundle {
  Bundle { organizer, title, revision: 1, terms }
}
