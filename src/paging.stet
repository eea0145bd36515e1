// Every list is sent a page at a time, in the same shape.
import json { Json }
import server/http
import server/store

pub type PageSize = Int where 1 <= it <= 200

// `from` is the `next` of the page before.
pub data Wanted { from: Text = "", limit: PageSize = 50 }
pub Wanted is http.Query

pub data Page<T: Owned> { items: List<T>, next: Text? }
pub Page<T: Json + Owned> is Json { writes_null = true }

pub fn Page.new<T: Owned>(take page: store.Page<T>) -> Page<T> {
  Page { items: page.items, next: page.next }
}
