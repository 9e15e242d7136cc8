// Keeps a calendar to a size that can be sent. Its parts are counted as they're found, since even
// one team's gaps on one day can be more than memory holds.
import error

// How many more bytes of JSON fit.
pub data Room { left: Int }

// Fails with 400 if they don't fit.
pub fn Room.spend(edit self, bytes: Size) {
  error.check(
    bytes <= @left,
    "That calendar is too large to send. Ask for fewer days.",
    code: "too_large",
  )
  @left -= bytes
}
