// Checks on the times that people send. A fitting, a removal or an inspection may leave its time
// out, and the `time` method of its request then says what it gets.
import error
import ./history { Span }

// How far a laptop's clock may be ahead of the server's.
const clock_tolerance = 1m

// The start of 1900. Anything earlier is a slip, and may not even have a four-digit year in UTC.
const earliest = Moment.from_seconds(-2_208_988_800)

// Refuses a time that's before 1900, or more than `clock_tolerance` ahead of the clock. One that's
// less far ahead is taken as done, so the fittings that haven't been removed are the present.
// A time that was left out is none, and is never refused.
pub fn check_is_plausible(field: Str, given: Moment?, now: Moment) {
  moment = given else return
  if moment < earliest {
    fail error.with_field(error.bad_request("That's before 1900."), field)
  }

  if moment > now + clock_tolerance {
    fail error.with_field(error.bad_request("That time is in the future.", code: "future"), field)
  }
}

// `field` is the one that `until` came from.
pub fn span(from: Moment, until: Moment, field: Str) -> Span {
  if until <= from {
    fail error.with_field(error.bad_request("The end has to be after the start."), field)
  }

  Span { from, until }
}
