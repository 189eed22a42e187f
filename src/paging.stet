// The query and the reply of every route that lists rows.
import json { Json }
import server/http

pub type PageSize = Int where 1 <= it <= 200
pub data Wanted is http.Query { from: Text = "", limit: PageSize = 50 }

// `next` is the `from` of the following page, and is left out of the last one.
pub data Page<T: Json> is Json { items: List<T>, next: Text? }
