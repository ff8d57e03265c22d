// Every list is sent in pages. `next` is the `from` of the following page, or null on the last.
import json { Json }
import server/http

pub type PageSize = Int where 1 <= it <= 500
pub data Paging is http.Query { from: Text = "", limit: PageSize = 100 }

pub data Page<T> { items: List<T>, next: Text? }
pub Page<T: Json> is Json { writes_null = true }
