// The query that asks for one page of a list.
import server/http

pub type PageSize = Int where 1 <= it <= 200

pub const default_page_size: PageSize = 50
pub const first_page = ""

// `from` is the previous page's `next`.
pub data Paging is http.Query { from: Text = first_page, limit: PageSize = default_page_size }
