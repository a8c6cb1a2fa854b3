// The query of a list that comes in pages. `from` is the `next` of the page before.
import server/http

pub type PageSize = Int where 1 <= it <= 50

pub data PageWanted { from: Text = "", limit: PageSize = 20 }
pub PageWanted is http.Query
