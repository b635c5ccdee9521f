// The query string of every list.
import server/http
import server/store

pub type PageSize = Int where 1 <= it <= 200

// `from` is the `next` of the page before.
pub data Paging { from: Text = "", limit: PageSize = 50 }
pub Paging is http.Query

const page_bytes = 1 << 20

// A page of a list that no one walk has. `id_after` gives its ids in order, from the one after 0,
// and `to_item` returns none to leave one out. As in the store, a bad cursor gets the first page,
// and large items end a page early.
pub inline fn Paging.by_id<Item: Owned>(
  self,
  id_after: fn(Int) -> Int?,
  to_item: fn(Int) -> Item?,
  text_size: fn(Item) -> Int,
) -> store.Page<Item> {
  var items = List<Item>(), last = @from.to_int() else 0, at = last, bytes = 0
  loop {
    at = id_after(at) else return store.Page { items }
    item = to_item(at) else continue
    if items.size == @limit or bytes >= page_bytes { return store.Page { items, next: "{last}" } }
    bytes += text_size(item)
    items.push(item)
    last = at
  }
}

// The first id of two walks together, given the first of each.
pub fn earlier(a: Int?, b: Int?) -> Int? {
  first = a else return b
  min(first, b else first)
}
