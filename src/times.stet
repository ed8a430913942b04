// Checks on the times that people send.
import error
import ./history { Span }

// How far a laptop's clock may be ahead of the server's.
const clock_tolerance = 1m

// The start of 1900. Anything earlier is a slip, and may not even have a four-digit year in UTC.
const earliest = Moment.from_seconds(-2_208_988_800)

// Only what has happened is recorded. So the fittings that haven't been removed are the present.
pub fn check_has_passed(field: Str, moment: Moment, now: Moment) {
  if moment < earliest {
    fail error.with_field(error.bad_request("That's before 1900."), field)
  }

  if moment > now + clock_tolerance {
    fail error.with_field(error.bad_request("That time is in the future.", code: "future"), field)
  }
}

// `field` is the one that `until` came from.
pub fn span(from: Moment, until: Moment, field: Str) -> Span {
  if until <= from {
    fail error.with_field(error.bad_request("The end has to be after the start."), field)
  }

  Span { from, until }
}
