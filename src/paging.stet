// How many items a page of any list may hold.
pub type PageSize = Int where 1 <= it <= 200
