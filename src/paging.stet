import server/http

pub type PageSize = Int where 1 <= it <= 200

// Which page of a list is wanted. `from` is the `next` of the page before.
pub data PageQuery is http.Query { from: Text = "", limit: PageSize = 50 }
