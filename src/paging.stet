// Lists that are sent in pages. `from` is the `next` of the page before.
import codec
import error
import sha256
import server/http

pub type UpTo200 = Int where 1 <= it <= 200
pub type UpTo1000 = Int where 1 <= it <= 1_000

// Which page of a list a caller asks for. The range of its limit is given as a type, since a
// refusal couldn't quote one that was given as a number.
pub data PageQuery<Limit> { from: Text = "", limit: Limit? }
pub PageQuery<Limit: http.Query> is http.Query { null_is_none = false }

pub fn page_size(limit: Size?) -> Size { limit else 50 }

// The store takes any cursor that it doesn't know for the first page. So a client's has a checksum
// of the store's cursor and its list. That's no secret, since forging one misleads only the forger.
pub type Listing = rides(rider: Text) | trials | records(trial: Text, zone: Text?)

fn Listing.seal(self, cursor: Str) -> Text {
  // Changing one of these refuses the cursors that clients hold. Do that if its table's keys
  // change.
  list = match self {
    :rides(rider) => "rides {rider}"
    :trials => "trials"
    :records(trial, zone) => "records {trial} {zone else ""}"
  }

  "{cursor}.{codec.hex(sha256.sha256("{list}\n{cursor}")[..8])}"
}

// The `next` to send for a page's cursor.
pub fn Listing.next(self, cursor: Text?) -> Text? { @seal(try cursor) }

// The store's cursor that's in a client's `from`.
pub fn Listing.cursor(self, from: Str) -> Text {
  claim if succeeds and not from.is_empty() { from == @seal(result) }

  (cursor, _) = from.cut_last('.')
  error.check(from.is_empty() or from == @seal(cursor), "from has to be a next of this same list.")
  cursor
}
