// Reads an archive's meetings a page at a time.
import codec
import error
import time { Date }
import server/http
import server/store
import ./archive { Archive, Meeting }
import ./names { Id }

type PageSize = Int where 1 <= it <= 200

// A page has up to `limit` meetings.
pub data Paging is http.Query { cursor: Text = "", limit: PageSize = 50 }

// A page of the meetings between these dates, with the latest first.
pub fn of_meetings<Item: Owned>(
  archive: Archive,
  first: Date?,
  last: Date?,
  paging: Paging,
  to_item: fn(Id, Meeting) -> Item? fails error.Error,
) -> store.Page<Item> {
  Paging { cursor, limit } = paging
  if cursor != "" and not is_cursor(archive, cursor) {
    fail error.with_field(error.bad_request("isn't a `next` from this list"), "cursor")
  }

  archive.meetings_between(first, last).reversed().page(cursor, limit, to_item)
}

fn is_cursor(archive: Archive, cursor: Str) -> Bool {
  // The store would also read other spellings of a real one, such as with padding.
  codec.from_base64_exact(cursor, codec.base64_url_safe) is not none
    and not starts_from_top(archive, cursor)
}

// The store doesn't say when it can't read a cursor, but starts from the top. To see that, this
// tops a copy of the list with the last date and id that there can be. A real cursor comes after
// some meeting, so its page never has that one.
fn starts_from_top(archive: Archive, cursor: Str) -> Bool {
  (id, date) = (Id("z".repeat(40)), time.date(Moment.from_ms(time.max_millis)))
  var trial = copy archive.meetings

  // allow(lost-edit): this is a dry run.
  trial.put(id, Meeting { title: "Last", date, rulebook: id })
  trial.all_by(it => it.date).reversed().page(cursor, 1, (key, _) => copy key).items.has(id)
}
