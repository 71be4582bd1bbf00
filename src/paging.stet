// How many items a page of a list may have.
pub type PageSize = Int where 1 <= it <= 200
