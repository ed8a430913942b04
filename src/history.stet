// What was fitted to what, and when. This answers the question that everything else rests on: what
// was a part inside, at any depth, at each moment?

part proofs/history

import sql { Row }

pub type CarId = distinct Int
pub type PartId = distinct Int
pub CarId is Row
pub PartId is Row

// What a part can be fitted to.
pub type Holder = car(CarId) | part(PartId)

// A stretch of time that includes `from` and leaves out `until`. So a part can leave one place and
// enter another at the same moment.
pub data Span { from: Moment, until: Moment } where from < until

// The `until` of a fitting that hasn't been removed. It's later than any time that can be recorded.
pub const end_of_time = Moment.checked_from_micros(1 << 59) else panic("the last Moment")
pub const start_of_time = Moment.checked_from_micros(-(1 << 59)) else panic("the first Moment")
pub const all_time = Span { from: start_of_time, until: end_of_time }

// Stands for now. A fitting covers this moment only if it hasn't been removed.
pub const present = Moment.checked_from_micros((1 << 59) - 1) else panic("a Moment before the last")

pub spec fn Span.covers(self, moment: Moment) -> Bool { @from <= moment < @until }

pub fn Span.shared_with(self, other: Span) -> Span? {
  (from, until) = (max(@from, other.from), min(@until, other.until))
  if from < until { Span { from, until } } else { none }
}

// A time that a part spent inside a holder.
pub data Stay { holder: Holder, span: Span }

pub fn Stay.is_current(self) -> Bool { @span.from <= present < @span.until }

// Each part's fittings, which are its stays directly inside something.
pub data History { fittings: Map<PartId, List<Stay>> = Map() }

pub fn History.add(edit self, part: PartId, fitting: Stay) {
  claim every each: PartId {
    @fittings_of(each)
      == if each == part {
        (old self).fittings_of(each) + [fitting]
      } else {
        (old self).fittings_of(each)
      }
  }

  @fittings.get_or_insert(part, []).push(fitting)
}

pub fn History.fittings_of(self, part: PartId) -> [Stay] { @fittings.get(part) else [] }

// Returns each car that any of the fittings is to. Only their runs are loaded, so if one were left
// out, its parts would seem newer than they are.
pub fn History.cars(self) -> List<CarId> {
  claim every part: PartId, car: CarId, moment: Moment {
    if @is_fitted(part, :car(car), moment) { result.has(car) }
  }

  @holders().filter_map(holder => if holder is :car(car) { some(car) } else { none })
}

// Returns each part that any of the fittings is into. Only their inspections can cover another
// part.
pub fn History.outer_parts(self) -> List<PartId> {
  claim every part: PartId, outer: PartId, moment: Moment {
    if @is_fitted(part, :part(outer), moment) { result.has(outer) }
  }

  @holders().filter_map(holder => if holder is :part(outer) { some(outer) } else { none })
}

fn History.holders(self) -> List<Holder> {
  claim every part: PartId, holder: Holder, moment: Moment {
    if @is_fitted(part, holder, moment) { result.has(holder) }
  }

  var holders = Set<Holder>()
  for _, fittings in @fittings {
    invariant every part: PartId, holder: Holder, moment: Moment {
      if not _rest.has(part) and @is_fitted(part, holder, moment) { holders.has(holder) }
    }

    spec before = holders
    for done, fitting in fittings {
      invariant every holder: Holder, moment: Moment {
        if before.has(holder) or has_stay(fittings[..done], holder, moment) { holders.has(holder) }
      }

      holders.add(fitting.holder)
    }
  }

  holders.keys()
}

pub spec data Depth { levels: Int }

// Whether a chain of at most `levels` fittings led from the part to the holder at that moment.
pub spec fn History.leads_to(
  self,
  part: PartId,
  holder: Holder,
  moment: Moment,
  levels: Int,
) -> Bool {
  decreases levels

  if levels <= 0 { return false }
  any fitting in @fittings_of(part) {
    fitting.span.covers(moment)
      and (fitting.holder == holder
        or (fitting.holder is :part(outer) and @leads_to(outer, holder, moment, levels - 1)))
  }
}

// Whether the part was inside the holder at that moment, at any depth.
pub spec fn History.is_inside(self, part: PartId, holder: Holder, moment: Moment) -> Bool {
  any depth: Depth { @leads_to(part, holder, moment, depth.levels) }
}

// Whether the part was `top` or was inside it, so that they would move together.
pub spec fn History.is_part_of(self, part: PartId, top: PartId, moment: Moment) -> Bool {
  part == top or @is_inside(part, :part(top), moment)
}

// Whether the part was directly inside the holder.
pub spec fn History.is_fitted(self, part: PartId, holder: Holder, moment: Moment) -> Bool {
  has_stay(@fittings_of(part), holder, moment)
}

pub spec fn History.is_loose(self, part: PartId) -> Bool {
  every fitting in @fittings_of(part) { not fitting.span.covers(present) }
}

// No part was in two places, or inside itself. The database keeps this true of every moment.
pub spec fn History.is_possible(self, moment: Moment) -> Bool {
  (every part: PartId { not @is_inside(part, :part(part), moment) })
    and every part: PartId, one: Holder, other: Holder {
      if @is_fitted(part, one, moment) and @is_fitted(part, other, moment) { one == other }
    }
}

spec fn has_stay(stays: [Stay], holder: Holder, moment: Moment) -> Bool {
  any stay in stays { stay.holder == holder and stay.span.covers(moment) }
}

// Returns the part's stays inside everything that enclosed it during `window`, at any depth.
// allow(may-not-terminate): no part is ever inside itself, since the database refuses that.
pub fn History.stays(self, part: PartId, window: Span) -> List<Stay> {
  claim every holder: Holder, moment: Moment {
    has_stay(result, holder, moment) == (window.covers(moment) and @is_inside(part, holder, moment))
  }

  prove every holder: Holder, moment: Moment {
    @is_inside(part, holder, moment)
      == any fitting in @fittings_of(part) { @reaches(fitting, holder, moment) }
  } by {
    one_level(self, part, holder, moment)
  }

  var stays = List<Stay>()
  for done, fitting in @fittings_of(part) {
    invariant every holder: Holder, moment: Moment {
      has_stay(stays, holder, moment)
        == (window.covers(moment)
          and any earlier in @fittings_of(part)[..done] { @reaches(earlier, holder, moment) })
    }

    span = fitting.span.shared_with(window) else continue
    stays.push(Stay { holder: fitting.holder, span })
    if fitting.holder is :part(outer) { stays.append(@stays(outer, span)) }
  }

  stays
}

// Whether this fitting would put the part inside itself, at any moment of its span.
pub fn History.would_loop(self, part: PartId, fitting: Stay) -> Bool {
  claim result == any moment: Moment {
    fitting.span.covers(moment)
      and fitting.holder is :part(outer)
      and (outer == part or @is_inside(outer, :part(part), moment))
  }

  :part(outer) = fitting.holder else return false
  outer == part or @stays(outer, fitting.span).any(stay => stay.holder == :part(part))
}
