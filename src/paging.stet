// How many items a page of any list may hold.
pub type PageSize = Int where 1 <= it <= 200

// A page ends early once its findings, which quote whole values, come to this size.
pub const max_page_bytes = 4 << 20
