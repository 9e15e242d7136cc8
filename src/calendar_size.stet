// Keeps a calendar to a size that can be sent.
//
// The limit is on the reply's JSON, which is measured once it's written. But even one team's gaps
// on one day can be more than memory holds, so the search also counts them as it finds them, and
// stops as soon as that count is over the limit.
//
// The count never refuses a managers' calendar that fits, because each byte that it counts is a
// different byte of the reply. It leaves out the rest, such as the dates and `without_approver`.
//
// An own calendar is counted before it's cut down to that person's people, so the count has every
// gap of their people's teams. Those teams hold nobody else, unless the person's line loops back to
// them. Then the gaps for their own requests count too, though they aren't sent.
import error
import json { Json }
import ./gaps { Gap }

pub const max_bytes = 250_000_000

// Returns the JSON of the whole calendar that `search` finds, or fails with 400.
pub fn json_within<T: Json + Owned>(
  limit: Int,
  search: fn(edit Budget) -> T fails error.Error,
) -> Text {
  claim if succeeds { result.size <= limit }

  var budget = Budget { bytes_left: limit }
  text = json.encode(search(edit budget))
  check_fits(text.size, limit)
  text
}

// What a search may still find. Each method fails with 400 if its part doesn't fit.
pub data Budget { bytes_left: Int }

// Call this once for each gap, before it has any kinds.
pub fn Budget.count_gap(edit self, gap: Gap) { @spend(json.encode(gap).size) }

// Each of a gap's kinds takes at least a digit and a comma. The last has no comma, but then the gap
// itself is followed by a comma or a bracket, which nothing else counts.
pub fn Budget.count_kind(edit self) { @spend("0,".size) }

// A day with no requests may not be sent at all, so its empty list isn't counted.
pub fn Budget.count_requests(edit self, ids: List<Int>) {
  if not ids.is_empty() { @spend(json.encode(ids).size) }
}

fn Budget.spend(edit self, bytes: Size) {
  check_fits(bytes, @bytes_left)
  @bytes_left -= bytes
}

fn check_fits(bytes: Size, limit: Int) {
  error.check(
    bytes <= limit,
    "That calendar is too large to send. Ask for fewer days.",
    code: "too_large",
  )
}
