part of history

// Whether a part with this fitting was inside the holder because of it.
spec fn History.reaches(self, fitting: Stay, holder: Holder, moment: Moment) -> Bool {
  fitting.span.covers(moment)
    and (fitting.holder == holder
      or (fitting.holder is :part(outer) and @is_inside(outer, holder, moment)))
}

proof fn chain_is_inside(
  history: History,
  part: PartId,
  holder: Holder,
  moment: Moment,
  depth: Depth,
) {
  claim if history.leads_to(part, holder, moment, depth.levels) {
    history.is_inside(part, holder, moment)
  }
}

proof fn one_level(history: History, part: PartId, holder: Holder, moment: Moment) {
  claim history.is_inside(part, holder, moment)
    == any fitting in history.fittings_of(part) { history.reaches(fitting, holder, moment) }

  prove every depth: Depth {
    if history.leads_to(part, holder, moment, depth.levels) {
      any fitting in history.fittings_of(part) { history.reaches(fitting, holder, moment) }
    }
  } by {
    prove every outer: PartId {
      if history.leads_to(outer, holder, moment, depth.levels - 1) {
        history.is_inside(outer, holder, moment)
      }
    } by {
      chain_is_inside(history, outer, holder, moment, Depth { levels: depth.levels - 1 })
    }
  }

  prove every fitting in history.fittings_of(part) {
    if history.reaches(fitting, holder, moment) { history.is_inside(part, holder, moment) }
  } by {
    chain_is_inside(history, part, holder, moment, Depth { levels: 1 })
    if fitting.holder is :part(outer) {
      prove every depth: Depth {
        if history.leads_to(outer, holder, moment, depth.levels) {
          history.is_inside(part, holder, moment)
        }
      } by {
        chain_is_inside(history, part, holder, moment, Depth { levels: depth.levels + 1 })
      }
    }
  }
}

// `one_level` takes the innermost fitting off a chain, and this takes the outermost.
pub proof fn outermost_level(history: History, part: PartId, holder: Holder, moment: Moment) {
  claim history.is_inside(part, holder, moment) == any top: PartId {
    history.is_fitted(top, holder, moment) and history.is_part_of(part, top, moment)
  }

  prove every depth: Depth {
    if history.leads_to(part, holder, moment, depth.levels) {
      any top: PartId {
        history.is_fitted(top, holder, moment) and history.is_part_of(part, top, moment)
      }
    }
  } by {
    chain_has_a_top(history, part, holder, moment, depth.levels)
  }

  prove every top: PartId {
    if history.is_fitted(top, holder, moment) and history.is_part_of(part, top, moment) {
      history.is_inside(part, holder, moment)
    }
  } by {
    one_level(history, top, holder, moment)
    prove every depth: Depth {
      if history.leads_to(part, :part(top), moment, depth.levels) {
        history.is_inside(part, holder, moment)
      }
    } by {
      chain_goes_on(history, part, top, holder, moment, depth.levels)
    }
  }
}

proof fn chain_has_a_top(
  history: History,
  part: PartId,
  holder: Holder,
  moment: Moment,
  levels: Int,
) {
  require history.leads_to(part, holder, moment, levels)
  claim any top: PartId {
    history.is_fitted(top, holder, moment) and history.is_part_of(part, top, moment)
  }

  decreases levels

  prove every fitting in history.fittings_of(part) {
    if fitting.span.covers(moment)
        and fitting.holder is :part(outer)
        and history.leads_to(outer, holder, moment, levels - 1) {
      any top: PartId {
        history.is_fitted(top, holder, moment) and history.is_part_of(part, top, moment)
      }
    }
  } by {
    if fitting.holder is :part(next) {
      chain_has_a_top(history, next, holder, moment, levels - 1)
      prove every top: PartId {
        if history.is_part_of(next, top, moment) { history.is_part_of(part, top, moment) }
      } by {
        one_level(history, part, :part(top), moment)
      }
    }
  }
}

proof fn chain_goes_on(
  history: History,
  part: PartId,
  top: PartId,
  holder: Holder,
  moment: Moment,
  levels: Int,
) {
  require history.leads_to(part, :part(top), moment, levels), history.is_inside(top, holder, moment)
  claim history.is_inside(part, holder, moment)
  decreases levels

  one_level(history, part, holder, moment)
  prove every outer: PartId {
    if history.leads_to(outer, :part(top), moment, levels - 1) {
      history.is_inside(outer, holder, moment)
    }
  } by {
    chain_goes_on(history, outer, top, holder, moment, levels - 1)
  }
}

// A part is in only one of the assemblies that are fitted to a holder.
pub proof fn one_way_in(
  history: History,
  part: PartId,
  one: PartId,
  other: PartId,
  holder: Holder,
  moment: Moment,
) {
  claim if history.is_possible(moment)
      and history.is_fitted(one, holder, moment)
      and history.is_fitted(other, holder, moment)
      and history.is_part_of(part, one, moment)
      and history.is_part_of(part, other, moment) {
    one == other
  }

  if history.is_possible(moment)
      and history.is_fitted(one, holder, moment)
      and history.is_fitted(other, holder, moment) {
    are_nested(history, part, :part(one), :part(other), moment)
    through_its_holder(history, one, holder, :part(other), moment)
  }
}

spec fn History.is_or_is_inside(self, inner: Holder, outer: Holder, moment: Moment) -> Bool {
  inner == outer or (inner is :part(part) and @is_inside(part, outer, moment))
}

proof fn through_its_holder(
  history: History,
  part: PartId,
  holder: Holder,
  outer: Holder,
  moment: Moment,
) {
  require history.is_possible(moment), history.is_fitted(part, holder, moment)
  claim history.is_inside(part, outer, moment) == history.is_or_is_inside(holder, outer, moment)

  one_level(history, part, outer, moment)
}

// Of two things that a part is inside, one is inside the other.
proof fn are_nested(history: History, part: PartId, one: Holder, other: Holder, moment: Moment) {
  require history.is_possible(moment)
  claim if history.is_inside(part, one, moment) and history.is_inside(part, other, moment) {
    history.is_or_is_inside(one, other, moment) or history.is_or_is_inside(other, one, moment)
  }

  prove every depth: Depth {
    if history.leads_to(part, one, moment, depth.levels)
        and history.is_inside(part, other, moment) {
      history.is_or_is_inside(one, other, moment) or history.is_or_is_inside(other, one, moment)
    }
  } by {
    chains_are_nested(history, part, one, other, moment, depth.levels)
  }
}

proof fn chains_are_nested(
  history: History,
  part: PartId,
  one: Holder,
  other: Holder,
  moment: Moment,
  levels: Int,
) {
  require history.is_possible(moment)
  require history.leads_to(part, one, moment, levels), history.is_inside(part, other, moment)
  claim history.is_or_is_inside(one, other, moment) or history.is_or_is_inside(other, one, moment)
  decreases levels

  prove every fitting in history.fittings_of(part) {
    if fitting.span.covers(moment) { history.is_or_is_inside(fitting.holder, other, moment) }
  }

  prove every outer: PartId {
    if history.leads_to(outer, one, moment, levels - 1)
        and history.is_inside(outer, other, moment) {
      history.is_or_is_inside(one, other, moment) or history.is_or_is_inside(other, one, moment)
    }
  } by {
    chains_are_nested(history, outer, one, other, moment, levels - 1)
  }
}

// A part is on only one car, however deep it's buried.
pub proof fn on_one_car(history: History, part: PartId, one: CarId, other: CarId, moment: Moment) {
  require history.is_possible(moment)
  claim if history.is_inside(part, :car(one), moment)
      and history.is_inside(part, :car(other), moment) {
    one == other
  }

  are_nested(history, part, :car(one), :car(other), moment)
}
