// Lists that are sent a page at a time.
import error
import json { Json }
import server/http
import server/store

pub type PageSize = Int where 1 <= it <= 100

// `from` is the `next` of the page before.
pub data Wanted is http.Query { from: Text = "", limit: PageSize = 50 }

// For a list that isn't a table, whose cursors are positions.
pub fn Wanted.position(self) -> Size {
  if @from.is_empty() { return 0 }
  number = error.check_field("from", @from.to_int(), "isn't a cursor")
  error.check_field("from", Size.of(number), "isn't a cursor")
}

pub data Page<T> { items: List<T>, next: Text? }
pub Page<T: Json> is Json

pub fn Page.new<T: Owned>(take page: store.Page<T>) -> Page<T> {
  Page { items: take page.items, next: take page.next }
}
