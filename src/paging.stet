// How every list is asked for and sent.
import json { Json }
import server/http

pub type PageSize = Int where 1 <= it <= 1_000

// `from` is the `next` of the page before.
pub data WantedPage is http.Query { from: Text = "", limit: PageSize = 200 }

pub data Page<Item> { items: List<Item>, next: Text? }
pub Page<Item: Json> is Json { writes_null = true }
