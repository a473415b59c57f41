// Lists of a pit's records, oldest first.
import json { Json }
import server/http
import ../access { Viewer }
import ../state { Records }

type PageSize = Int where 1 <= it <= 200
pub data Wanted { from: Text = "", limit: PageSize = 50 }
pub Wanted is http.Query

pub data Page<T> { items: List<T>, next: Text? }
pub Page<T: Json> is Json { writes_null = true }

pub fn page<R: Copy + Owned, T: Owned>(
  viewer: Viewer,
  records: Records<R>,
  wanted: Wanted,
  to_item: fn(Int, R) -> T,
) -> Page<T> {
  found = records.all()
    .under(viewer.pit_id())
    .page(wanted.from, wanted.limit, ((_, number), stored) => {
      some(to_item(number, viewer.open(stored)))
    })

  Page { items: found.items, next: found.next }
}
